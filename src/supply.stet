// What a donor has said of their wood since the deal, or the curator has by releasing them.
import ./catalog { Name }
import ./entry { Entry }

pub data Supply {
  // What they really have, counting those posted. For any other variety, it's what they offered.
  sticks: Map<Name, Size> = Map(),

  // This is counted here, since a recipient's share goes when they leave.
  posted: Map<Name, Size> = Map(),
}

// The most that can be due from this donor, of each variety that they offered.
pub fn Supply.unposted(self, entry: Entry) -> Map<Name, Size> {
  claim every name: Name {
    if entry.offers.get(name) is some(offered) {
      result.get(name) is some(sticks)
        and sticks == (@sticks.get(name) else offered) - (@posted.get(name) else 0)
    } else {
      not result.has(name)
    }
  }

  var unposted = Map<Name, Size>()
  for name, offered in entry.offers {
    unposted[name] = (@sticks.get(name) else offered) - (@posted.get(name) else 0)
  }

  unposted
}

// The supply of a donor who will send nothing more.
pub fn Supply.released(self, entry: Entry) -> Supply {
  claim identical(result.posted, @posted)
  claim every name: Name {
    result.sticks.get(name)
      == if entry.offers.has(name) { some(@posted.get(name) else 0) } else { none }
  }

  var sticks = Map<Name, Size>()
  for name, _ in entry.offers { sticks[name] = @posted.get(name) else 0 }

  Supply { ..self, sticks }
}
