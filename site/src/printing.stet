// Whether the page is being laid out for paper, from the browser's menu or from its own.
import ./typing

pub var is_printing = false

task follow_printing {
  loop {
    await Window.wait_for(["beforeprint"])
    typing.enter()
    @is_printing = true
    await Window.wait_for(["afterprint"])
    @is_printing = false
  }
}
