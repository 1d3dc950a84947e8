import ./history { Price }

// What happened to the home. It's a relisting if the home has been listed before.
pub table Kind | label: Str {
  new_home     | "new home"
  price_cut    | "price cut"
  relisting    | "relisting"
  price_rise   | "price rise"
}

// What one person is told about one change.
pub data Notice { person: Text, kind: Kind, price: Price }

pub fn Notice.summary(self) -> Text { "{@person}, {@kind.label} at {@price}" }

pub spec fn goes_to(sent: [Notice], person: Text) -> Bool {
  any notice in sent { notice.person == person }
}

pub spec fn is_one_each(sent: [Notice]) -> Bool {
  every j in 0..sent.size {
    every i in 0..j { sent[i].person != sent[j].person }
  }
}
