import ./drafts { CatalogDraft, cream, group, offer }
import ./shorthand { buy_pay, percent_off, second_item }

// Samples for the tests of the modules that read a catalog.

// A's offer ends today, and B's begins tomorrow.
pub fn soaps() -> CatalogDraft {
  bar = cream("A", 20, since: "2026-06-01", changes: [("2026-12-28", 25)])
  box = cream("B", 150, since: "2026-12-03")
  CatalogDraft {
    products: [
      bar.named("Jabón", "Jabón").holding(90, "g"),
      box.named("Caja", " JABÓN").holding(1, "kg").beating("A", percent: 5),
    ],
    offers: [
      offer(["A"], percent_off(30), "2027-01-01", "2027-01-07"),
      offer(["B"], buy_pay(3, 2), "2027-01-08"),
    ],
    groups: [group("Baño", ["B", "A", "B"])],
  }
}

// The group's products mix with each other, and not with C, though its offer has the same terms.
pub fn mixing_creams() -> CatalogDraft {
  CatalogDraft {
    products: [cream("A", 20), cream("B", 30, since: "2026-12-10"), cream("C", 40)],
    offers: [
      offer(["A", "B"], second_item(50), mix: true),
      offer(["C"], second_item(50), mix: true),
    ],
    groups: [group("G", ["B", "A"])],
  }
}

// What pasted text may have around its words.
pub table Gap | text: Str {
  space       | " "
  no_break    | "\u{a0}"
  narrow      | "\u{202f}"
  zero_width  | "\u{200b}"
  soft_break  | "\u{ad}"
  order_mark  | "\u{feff}"
}
