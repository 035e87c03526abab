// Finds spare wood for the cuttings of one share that have fallen through.
import ./catalog { Catalog }
import ./deal { Cutting }
import ./entry { Entry }
import ./stock { Place, Spare }
import ./withholding

// `cuttings` are as they were `before`, except that some are lost. The result is the mended share.
// It has each variety once, so no two of its replacements need the same stick.
pub fn replace_fallen(
  catalog: Catalog,
  spare: Spare,
  place: Place,
  entry: Entry,
  before: [Cutting],
  cuttings: [Cutting],
) -> List<Cutting> {
  offered = List.filled_by(cuttings.size, at => {
    cutting = cuttings[at]
    if cutting == before[at] { return cutting }
    donor = spare.best_donor(cutting.variety, place) else return cutting
    Cutting { ..cutting, donor, status: :due }
  })

  // The same varieties are coming, so today's tables mustn't overrule an older deal's.
  if every at, cutting in offered { cutting.status == before[at].status } { return offered }

  // A replacement that would be withheld at once isn't made.
  coming = withholding.safe_to_send(catalog, entry, offered, [])
  made = List.filled_by(cuttings.size, at => {
    if coming.has(offered[at]) { offered[at] } else { cuttings[at] }
  })

  withholding.withhold(catalog, entry, made)
}
