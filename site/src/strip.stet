import ./bands { Stack }
import ./desk
import ./figures
import ./tints { parts_in_words, source_label, source_tint }

// A stack that lies on its side, drawn so that `top` would fill the width.
pub view Strip(stack: Stack, top: i128) {
  live parts = parts_in_words(stack, amount => figures.money(Int(amount), desk.sheet.reporting))

  <div class="strip" role="group" aria-label="What’s in it" tabindex="0" data-tip={@parts}>
    for band in stack.bands key band.source {
      <Piece
        from={band.from}
        amount={band.amount}
        top={top}
        tint={source_tint(band.source)}
        label={source_label(band.source)}
      />
    }
    if stack.loss() > 0 {
      <Piece from={stack.total} amount={stack.loss()} top={top} tint="loss" label="Loss"/>
    }
  </div>
}

pub view Piece(from: i128, amount: i128, top: i128, tint: Literal, label: Str, ...span) {
  live words = "{label}: {figures.money(Int(amount), desk.sheet.reporting)}"
  live scale = 100.0 / F64(max(top, 1))

  <span
    class="piece"
    role="img"
    aria-label={@words}
    data-tip={@words}
    data-tint={tint}
    style.left="{F64(from) * @scale}%"
    style.width="{F64(amount) * @scale}%"
    ...
  ></span>
}
