part of notices

proof fn same_places_mean_same_items(a: View, b: View) {
  require a.places == b.places
  require every item: Text { a.place_of(item) == b.place_of(item) }
  claim a.items == b.items

  prove every i, item in a.items {
    a.place_of(item) == a.places.first + i and b.items.get(i) == item
  }

  prove every i, item in b.items {
    b.place_of(item) == b.places.first + i and a.items.get(i) == item
  }

  prove if a.items.size > 0 { b.items.get(a.items.size - 1) is not none }
  prove if b.items.size > 0 { a.items.get(b.items.size - 1) is not none }
}
