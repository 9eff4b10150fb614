# Reviews

## 2027-01-09, after royalties (2a0db64)

The built page was tried in Chromium, with real keys, clicks, downloads and PDFs on A4 landscape.

- **Figures.** 200 drawn sheets, with suppliers, stock, passed-through costs, royalties and adjustments in seven currencies, were compared with a separate model in exact fractions. 17 were refused, all of 100 million units with rupiah in them. In the other 183, sales, expenses, royalties and adjustments agreed to the coin, cost of sales to within 4 coins, and the three totals added up.
- **Also tried, with nothing wrong:** odd numbers and names, formulas in the CSV, amounts at the limit, files that were cut short, doubled, nested or against the rules, two tabs, full storage, moving cards, and sorting by a column that then goes. With ten companies and 501 costs, an edit takes under a second.

"The chairs" below is the sheet of TICKET.md's cases. It reports in EUR, which buys 1.25 USD and 0.95 CHF. Plant (EUR, 10% markup) makes 1,000 from parts at 50.00. Brand (CHF) keeps what's left, and Shop (USD) has a 20% margin. Customers pay EUR 100.00, and the warehouses hold 0, 100 and 100.

### Bugs, worst first

**1. Ctrl+Z skips the last entry, and erases an earlier one.**
- *Input:* on the chairs, type 5 in Shop's Royalty and press Enter. Type 60 as the price of Parts and press Enter. Press Ctrl+Z twice, and click on an empty part of the page.
- *Right:* Ctrl+Z is the page's key for Undo, so the first press takes the price back to 50.00, and the second removes the royalty. The three then earn 5,000.00, 22,500.00 and 16,000.00.
- *Seen:* the first press does nothing. The second puts 0 in the Royalty field, while the profits are still those of 5%. The click then saves the 0, with no message, and the price stays at 60.00. The three earn 6,000.00, 12,600.00 and 16,000.00, a sheet that the adviser never had. The same happens with 2000 in Made in place of the price.
- With the royalty alone, one Ctrl+Z after Enter or Tab shows 0% beside the profits for 5%, until the field is left.

**2. A printout loses the totals of whose profit is in unsold stock.**
- *Input:* a chain of six in EUR, named "Taichung Precision Works Co., Ltd.", "Straits Sourcing (Singapore) Pte. Ltd.", "Tern Brands International GmbH", "Tern Europe Distribution B.V.", "Tern Logistics Hong Kong Limited" and "Tern America Distribution, Inc.". The third keeps what's left of 1,490.00, and the others have a 10% markup. The first makes 5,000 from parts at 500.00, and each holds 200. Print it.
- *Right:* README.md says that it prints the whole report. On screen, the last row of "Whose profit is in which warehouse" ends with 170,909.09 and 472,081.89.
- *Seen:* the table runs off the paper. The last warehouse's figures are cut short, as in "170,909", and the whole "Not yet earned" column is missing, with no warning. With eight such companies, two more warehouses are missing too. The CSV doesn't have this table.

**3. A printout cuts digits off the cards' amounts.**
- *Input:* a chain of seven, A to G, that invoices and reports in KRW. C keeps what's left of 2,000,000, and the others have a 10% markup. A makes 50,000 from parts at 750,000, and each holds 200. Print it.
- *Right:* C's card says KRW 22,651,229,390, and the customers' card has a group profit of KRW 60,750,000,000, as on screen.
- *Seen:* they read "KRW 22,651,229,39" and "KRW 60,750,000,00". Paid and Real cost lose a digit too, and the other profits run into the next card.

**4. The click after a first royalty is lost.**
- *Input:* on the chairs, in a window of 1,400 by 1,400, type 5 in Shop's Royalty. Without pressing Enter, click the Pass through switch of Parts.
- *Right:* the royalty is entered and the switch goes on, as it does if Shop already had a royalty.
- *Seen:* the royalty is entered, the page moves down under the pointer, and the switch stays off, so the cost is still marked up. A click on the Invoices tab or on "Add a cost" is lost in the same way.

**5. "Reporting in another currency changes no invoice" is untrue of a royalty's.**
- *Input:* on the chairs, Shop has a royalty of 2.5% and holds 101, and customers pay 100.20, which is the ticket's case 6. On the Exchange rates tab, report in USD or CHF.
- *Right:* that tab says, on screen and on paper, that no invoice changes. The ticket has a royalty rounded in the reporting currency, so it's the sentence that promises too much.
- *Seen:* invoice 4 goes from CHF 1,901.43 to CHF 1,901.42.

### For the owner to decide

These follow from choices or limits in README.md. Each was tried, and could hurt a user.

- **A royalty leaves out passed-through costs,** though the ticket says "the total of the invoice". Add freight of 10.00 to the chairs, passed through by Plant, and have customers pay 110.00. Shop's 5% is then 4,000.00, and not 4,400.00. This is README.md's open question.
- **A royalty on unsold goods counts as "Earned from customers".** In the ticket's case 4 customers buy nothing, yet that column has 1,100.00 for Brand and −1,100.00 for Plant.
- **Quoting against another currency can move the profit with no question,** if a rate is still a placeholder. On the chairs, leave CHF without a rate, price the parts at CHF 50.00, and quote against USD. The group's profit goes from 37,894.74 to 42,947.35. The only warning is the placeholder notice that was already there.
- **A kept sheet that can't be read can't be got back from the page.** After one edit the notice goes too, and it never says that a copy was set aside.
- **The limit on amounts is low in rupiah.** The e-bikes, reported in IDR, refuse a batch of 500,000.
- **A printout stops at 500 rows of a table.** With 501 costs, the total includes one that isn't printed, and only the pager's "1–500 of 501" says so.
