// The settings to compare, which the command line gives as lists such as 0,0.5,2.
import ./mesh { Millis, Tick }
import ./routing { Margin, Policy }

pub data Margins { values: List<Margin> }

pub Margins is Shown {
  fn text(self) -> Text {
    @values.map(margin => margin.text().without_trailing_zeros()).join(",")
  }
}

pub Margins is FromText {
  misfit = "must be like 0,0.5,2, with no negative number and at most 3 decimal places"

  fn read(text: Str) -> Margins? {
    var values = List<Margin>()
    for item in text.split(',') { values.push(try Margin.of(try Millis.read(item))) }
    Margins { values }
  }
}

pub data HoldDowns { values: List<Tick> }

pub HoldDowns is Shown {
  fn text(self) -> Text { @values.map(ticks => "{ticks}").join(",") }
}

pub HoldDowns is FromText {
  misfit = "must be like 0,5,20, with whole numbers from 0 to 1000000000000"

  fn read(text: Str) -> HoldDowns? {
    var values = List<Tick>()
    for item in text.split(',') { values.push(try Tick.of(try item.to_int())) }
    HoldDowns { values }
  }
}

// Returns each margin with each hold-down.
pub fn policies(margins: Margins, hold_downs: HoldDowns, failover: Bool) -> List<Policy> {
  claim every policy in result { policy.failover == failover }

  margins.values.flat_map(margin => hold_downs.values.map(hold_down => Policy {
    margin,
    hold_down,
    failover,
  }))
}
