// Short ways for tests to make events. A range of bundles is `first`, or from `first` to `to`.

pub fn cut(first: Int, to: Int? = none, size: Int = 10) -> Event {
  :cut(Cut { first, last: to else first, size })
}

pub fn expect_bundles(first: Int, last: Int, size: Int, due: Moment) -> Event {
  :expected(Delivery { bundles: Cut { first, last, size }, due })
}

pub fn hold(first: Int, to: Int? = none) -> Event { :hold(Range { first, last: to else first }) }

pub fn release(first: Int, to: Int? = none) -> Event {
  :release(Range { first, last: to else first })
}

pub fn take_off(number: Int) -> Event { :take_off(Range { first: number, last: number }) }

pub fn scan(badge: Int, bundle: Int, operation: Int) -> Event {
  :scan(Ticket { badge, bundle, operation })
}

pub fn send_bundle_back(bundle: Int, operation: Int) -> Event {
  :send_bundle_back(BundleFault { bundle, operation })
}

pub fn send_shirt_back(bundle: Int, shirt: Int, operation: Int) -> Event {
  :send_shirt_back(ShirtFault { bundle, shirt, operation })
}

pub fn pass(bundle: Int, shirt: Int) -> Event { :pass(Passed { bundle, shirt }) }

pub fn move(badge: Int, operation: Int?) -> Event { :move(Transfer { badge, operation }) }
