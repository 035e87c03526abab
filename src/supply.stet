// What a donor has said of their wood since the deal.
import ./catalog { Name }
import ./entry { Entry }

pub data Supply {
  // What they really have, counting those posted. For any other variety, it's what they offered.
  sticks: Map<Name, Size> = Map(),

  // This is counted here, since a recipient's share goes when they leave.
  posted: Map<Name, Size> = Map(),
}

// The most that can be due from this donor, of each variety that they offered.
pub fn Supply.unposted(self, entry: Entry) -> Map<Name, Size> {
  var unposted = Map<Name, Size>()
  for name, offered in entry.offers {
    unposted[name] = (@sticks.get(name) else offered) - (@posted.get(name) else 0)
  }

  unposted
}
