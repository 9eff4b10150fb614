# Reviews

The bugs below have been fixed, apart from the first review's bug 5, the sentence on the Exchange rates tab.

## 2027-01-09, after royalties (2a0db64)

The built page was tried in Chromium, with real keys, clicks, downloads and PDFs on A4 landscape.

- **Figures.** 200 drawn sheets, with suppliers, stock, passed-through costs, royalties and adjustments in seven currencies, were compared with a separate model in exact fractions. 17 were refused, all of 100 million units with rupiah in them. In the other 183, sales, expenses, royalties and adjustments agreed to the coin, cost of sales to within 4 coins, and the three totals added up.
- **Also tried, with nothing wrong:** odd numbers and names, formulas in the CSV, amounts at the limit, files that were cut short, doubled, nested or against the rules, two tabs, full storage, moving cards, and sorting by a column that then goes. With ten companies and 501 costs, an edit takes under a second.

"The chairs" below is the sheet of TICKET.md's cases. It reports in EUR, which buys 1.25 USD and 0.95 CHF. Plant (EUR, 10% markup) makes 1,000 from parts at 50.00. Brand (CHF) keeps what's left, and Shop (USD) has a 20% margin. Customers pay EUR 100.00, and the warehouses hold 0, 100 and 100.

### Bugs, worst first

**1. Ctrl+Z skips the last entry, and erases an earlier one.**
- *Input:* on the chairs, type 5 in Shop's Royalty and press Enter. Type 60 as the price of Parts and press Enter. Press Ctrl+Z twice, and click on an empty part of the page.
- *Right:* Ctrl+Z is the page's key for Undo, so the first press takes the price back to 50.00, and the second removes the royalty. The three then earn 5,000.00, 22,500.00 and 16,000.00.
- *Seen:* the first press does nothing. The second puts 0 in the Royalty field, while the profits are still those of 5%. The click then saves the 0, with no message, and the price stays at 60.00. The three earn 6,000.00, 12,600.00 and 16,000.00, a sheet that the adviser never had. The same happens with 2000 in Made in place of the price.
- With the royalty alone, one Ctrl+Z after Enter or Tab shows 0% beside the profits for 5%, until the field is left.

**2. A printout loses the totals of whose profit is in unsold stock.**
- *Input:* a chain of six in EUR, named "Taichung Precision Works Co., Ltd.", "Straits Sourcing (Singapore) Pte. Ltd.", "Tern Brands International GmbH", "Tern Europe Distribution B.V.", "Tern Logistics Hong Kong Limited" and "Tern America Distribution, Inc.". The third keeps what's left of 1,490.00, and the others have a 10% markup. The first makes 5,000 from parts at 500.00, and each holds 200. Print it.
- *Right:* README.md says that it prints the whole report. On screen, the last row of "Whose profit is in which warehouse" ends with 170,909.09 and 472,081.89.
- *Seen:* the table runs off the paper. The last warehouse's figures are cut short, as in "170,909", and the whole "Not yet earned" column is missing, with no warning. With eight such companies, two more warehouses are missing too. The CSV doesn't have this table.

**3. A printout cuts digits off the cards' amounts.**
- *Input:* a chain of seven, A to G, that invoices and reports in KRW. C keeps what's left of 2,000,000, and the others have a 10% markup. A makes 50,000 from parts at 750,000, and each holds 200. Print it.
- *Right:* C's card says KRW 22,651,229,390, and the customers' card has a group profit of KRW 60,750,000,000, as on screen.
- *Seen:* they read "KRW 22,651,229,39" and "KRW 60,750,000,00". Paid and Real cost lose a digit too, and the other profits run into the next card.

**4. The click after a first royalty is lost.**
- *Input:* on the chairs, in a window of 1,400 by 1,400, type 5 in Shop's Royalty. Without pressing Enter, click the Pass through switch of Parts.
- *Right:* the royalty is entered and the switch goes on, as it does if Shop already had a royalty.
- *Seen:* the royalty is entered, the page moves down under the pointer, and the switch stays off, so the cost is still marked up. A click on the Invoices tab or on "Add a cost" is lost in the same way.

**5. "Reporting in another currency changes no invoice" is untrue of a royalty's.**
- *Input:* on the chairs, Shop has a royalty of 2.5% and holds 101, and customers pay 100.20, which is the ticket's case 6. On the Exchange rates tab, report in USD or CHF.
- *Right:* that tab says, on screen and on paper, that no invoice changes. The ticket has a royalty rounded in the reporting currency, so it's the sentence that promises too much.
- *Seen:* invoice 4 goes from CHF 1,901.43 to CHF 1,901.42.

### For the owner to decide

These follow from choices or limits in README.md. Each was tried, and could hurt a user.

- **A royalty leaves out passed-through costs,** though the ticket says "the total of the invoice". Add freight of 10.00 to the chairs, passed through by Plant, and have customers pay 110.00. Shop's 5% is then 4,000.00, and not 4,400.00. The owner has since settled that it should.
- **A royalty on unsold goods counts as "Earned from customers".** In the ticket's case 4 customers buy nothing, yet that column has 1,100.00 for Brand and −1,100.00 for Plant.
- **Quoting against another currency can move the profit with no question,** if a rate is still a placeholder. On the chairs, leave CHF without a rate, price the parts at CHF 50.00, and quote against USD. The group's profit goes from 37,894.74 to 42,947.35. The only warning is the placeholder notice that was already there.
- **A kept sheet that can't be read can't be got back from the page.** After one edit the notice goes too, and it never says that a copy was set aside.
- **The limit on amounts is low in rupiah.** The e-bikes, reported in IDR, refuse a batch of 500,000.
- **A printout stops at 500 rows of a table.** With 501 costs, the total includes one that isn't printed, and only the pager's "1–500 of 501" says so.

## 2027-01-09, a second look (31855fa)

This looked where the review above didn't, and "the chairs" is the same sheet. The code hasn't changed since, so that review's five bugs are still open. The released page was tried in headless Chromium. Phones were emulated, with touch, and no other browser was tried.

- **Figures that are only tested.** On 150 drawn sheets, with losses and with companies on the chain that also supply one another, the chart and the cost sheet's columns agreed with a separate model, to within their rounding. The tabs' totals agreed with one another to the coin. On all 865 invoice lines, units times the stated price came to the amount.
- **Also tried, with nothing wrong:** Back, with and without the browser's page cache, and after another tab's change; a double click on a form's buttons; Ctrl+Z in a form and after a removal; dragging cards by touch; screens from 360 wide; printing in dark mode and with long names of costs; a file without the newer fields and with a byte-order mark; dropping several files, or a folder; and punctuation in a file's name. A killed browser lost an entry that had just been made, as README.md warns, and kept one that was ten seconds old.

### Bugs, worst first

**1. Scrolling on a phone changes a company's percent.**
- *Input:* open the chairs on a touch screen of 390 by 844. Scroll down by swiping straight up, with a finger that happens to land on the middle of Plant's slider. The slider takes up over half of the screen's width.
- *Right:* the page scrolls and the sheet is unchanged, since nobody dragged the slider. The three earn 5,000.00, 22,500.00 and 16,000.00.
- *Seen:* Plant's markup goes from 10% to 30% as its card scrolls away, with no message, and the three earn 15,000.00, 13,500.00 and 16,000.00. Further to the right it becomes 49.5%. The group's profit is still 40,000.00, so that gives no hint. The change is saved, and is still there after a reload, when Undo is gone.

**2. A number that was typed for one sheet ends up in another.**
- *Input:* save the coffee example to a file, and open the e-bikes. Type 33 as the percent for Taichung Works, and don't press Enter. Drop the coffee file on the page, and then click on an empty part of it. The page has to keep the focus until the drop, since leaving it first enters the 33 on the e-bikes.
- *Right:* the coffee is as it was saved, with Cerrado Mill at 12% and a group profit of 145,860.00. The 33 was meant for another company and another product.
- *Seen:* the page says "Opened Coffee, 1 kg bag.", and Cerrado Mill's card shows 33% beside the profits for 12%. The click saves the 33 with no message, and the group's profit becomes 189,172.50. In the same way, a price for "Frame and wheels" replaces that of "Coffee cherries", a royalty goes to Cerrado Mill, and a product's name replaces the coffee's.

**3. A printout can show a percent that its figures don't use.**
- *Input:* on the chairs, type 25 as Plant's percent. Without pressing Enter, print from the browser, and not from Export. This was done with Chromium's PDF output, and not its print dialog.
- *Right:* the paper agrees with itself. Either Plant has 25% and invoices 62.50 a unit, or it has 10% and invoices 55.00.
- *Seen:* Plant's card says "Markup on cost" and 25%, under a bar of 55.00, and the totals are those for 10%. If it's 60 that was typed as the price of Parts, printing throws it away, and the field is back at 50.00 with no message.

**4. In a sorted cost sheet, the click after a new price is lost.** It's like bug 4 above, but needs no royalty.
- *Input:* on the chairs, have four costs of 10, 20, 25 and 30, and sort by "A unit". Type 99 as the first one's price. Without pressing Enter, click the Pass through switch of the second.
- *Right:* the price is entered, and that switch goes on.
- *Seen:* the price is entered and the rows move. No switch goes on, so the cost is still marked up.

### For the owner to decide

Each was tried, and could hurt a user.

- **An old customers' price comes back with no word.** On the coffee, have Maas Roastery keep what's left, and then give it its markup back. Raise the cherries from 27 to 54, so that the price builds up to JPY 4,205.1429, and have Maas keep what's left again. The price returns to JPY 2,720.1429, which nobody typed, and the group's profit falls from 240,360.00 to 51,360.01. README.md does say that only the first time starts from the built-up price.
- **Passing over "Keeps what's left" takes that role from the company that had it.** On the chairs, tab to Shop's role, and press Down and then Up. Shop is as it was, but Brand is now on a markup that its card hadn't shown, and the market price is no longer used. There's no message.
- **A save that doesn't happen counts as one.** With the download blocked, choose "Save the sheet to a file" and then New. The sheet is replaced without the usual question, though there's no file, and only Undo has it. Cancelling the browser's Save dialog wasn't tried.
- **A slider stops at 60%, though a percent can be more.** With a markup of 80% or 150%, one press of Left on the slider makes it 59.5%.
- **Typing a currency's code acts on each letter.** On the chairs, typing CHF in "Rates are quoted against" first brings the error "The sheet has no rate for CAD yet", and then asks about CHF.
