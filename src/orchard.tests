import ./catalog { Zone }
import ./entry { Tree }
import ./samples { blank_entry, sample_catalog }

// These tests list every variety that passes a check, so they keep to a few.
fn few_samples() -> Catalog {
  few: List<Name> = [
    "bramley", "comice", "cox", "discovery", "elstar", "late", "tender", "victoria",
  ]
  Map.of(few, name => (name, sample_catalog()[name]))
}

fn orchard_of(trees: List<Tree>, zone: Zone = 7) -> Orchard {
  Orchard(few_samples(), Entry { ..blank_entry(), zone, trees })
}

fn row_of(name: Name) -> Int { few_samples().position(name) else panic("it's a sample") }

// The names of the varieties whose flag is set.
fn names(flags: [Bool]) -> Text {
  few_samples().keys().filter(name => flags[row_of(name)]).join(" ")
}

fn partners(orchard: Orchard, wanted: Name) -> Text {
  catalog = few_samples()
  names(List.filled_by(catalog.size, row => orchard.suits_as_partner(catalog, row, row_of(wanted))))
}

test "a variety is hardy in its coldest zone, and not in a colder one" {
  expect orchard_of([], 8).is_hardy[row_of("tender")]
  expect not orchard_of([], 7).is_hardy[row_of("tender")]
}

test "wood is graftable onto a tree of any species that the curator lists for it" {
  expect names(orchard_of([]).is_graftable) == ""
  expect names(orchard_of([:species("quince")]).is_graftable) == "comice"
  expect names(orchard_of([:variety("victoria"), :variety("deleted")]).is_graftable) == "victoria"
}

test "a tree pollinates the other varieties of its species that share a day of blossom" {
  expect names(orchard_of([:variety("cox")]).is_pollinated)
    == "bramley discovery elstar tender victoria"
  expect names(orchard_of([:variety("late")]).is_pollinated) == "victoria"
}

test "a triploid or an unnamed tree pollinates nothing" {
  expect names(orchard_of([:variety("bramley"), :species("apple")]).is_pollinated) == "victoria"
}

test "a cutting is a pollinator only where it would thrive" {
  var orchard = orchard_of([:species("apple")]), plums = orchard_of([:species("plum")])
  plums.graft(few_samples(), row_of("discovery"))
  expect names(plums.is_pollinated) == "victoria"

  orchard.graft(few_samples(), row_of("tender"))
  expect names(orchard.is_pollinated) == "victoria"
  orchard.graft(few_samples(), row_of("discovery"))
  expect names(orchard.is_pollinated) == "cox tender victoria"
}

test "a partner has to thrive, and to have a pollinator of its own" {
  rootstock = orchard_of([:species("apple")])
  expect partners(rootstock, "cox") == "discovery elstar"
  expect partners(rootstock, "bramley") == ""
  expect partners(rootstock, "tender") == ""
  expect partners(orchard_of([:variety("discovery")]), "bramley") == "cox"
}
