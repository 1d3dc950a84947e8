const ann = Notice { person: "ann", kind: :price_cut, price: 5 }
const bo = Notice { person: "bo", kind: :price_cut, price: 5 }

test "the order of notices doesn't matter" {
  expect split([ann, bo], [bo, ann]) == Split { agreed: [ann, bo], missing: [], extra: [] }
}

test "a second copy of a notice is a difference" {
  expect split([ann, ann], [ann]) == Split { agreed: [ann], missing: [ann], extra: [] }
  expect split([ann], [ann, ann]) == Split { agreed: [ann], missing: [], extra: [ann] }
}

test "a notice with another person, kind or price is both missing and extra" {
  other = each(bo, Notice { ..ann, kind: :relisting }, Notice { ..ann, price: 6 })
  expect split([ann], [other]) == Split { agreed: [], missing: [ann], extra: [other] }
}
