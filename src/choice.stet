// Chooses the offer that each line of an order counts toward at first.
import server/row_ids { Id }
import ./access { Offers }
import ./order_lines { Line }
import ./terms { Offer }

// An offer, and the boxes that other orders have already put toward it.
pub data Candidate { offer: Offer, boxes: Size }

// Returns each line's offer. The best offer takes all the lines that it covers, so that mixed sizes
// count together, and then the best for the remaining lines does, and so on.
pub fn choose(candidates: [Candidate], lines: [Line]) -> List<Id<Offers>?> {
  claim result.size == lines.size

  // A line only goes to an offer that covers it.
  claim every at in 0..lines.size {
    if result[at] is some(id) {
      any candidate in candidates { candidate.offer.id == id and lines[at].fits(candidate.offer) }
    }
  }

  // No line is left out if there's an offer that it could count toward.
  claim every at in 0..lines.size {
    if result[at] is none {
      every candidate in candidates { not lines[at].fits(candidate.offer) }
    }
  }

  var chosen: List<Id<Offers>?> = List.filled(lines.size, none)
  loop {
    open = without_offer(lines, chosen)
    useful = candidates.filter(candidate => open.any(line => line.fits(candidate.offer)))
    best = useful.max_by(candidate => candidate.merit(open)) else return chosen
    for at, line in lines {
      if chosen[at] is none and line.fits(best.offer) { chosen[at] = best.offer.id }
    }
  }
}

fn without_offer(lines: [Line], chosen: [Id<Offers>?]) -> List<Line> {
  var open = List<Line>()
  for at, line in lines {
    if chosen[at] is none { open.push(line) }
  }

  open
}

// What counts most is the free boxes that the lines would earn now, for each box that they'd use.
// That way an offer whose threshold is out of reach doesn't take boxes that another would reward.
// Next comes the offer's own rate. The first candidate wins a tie.
fn Candidate.merit(self, lines: [Line]) -> (F64, F64) {
  boxes = lines.sum(line => if line.fits(@offer) { line.expected() } else { 0 })
  gain = @offer.earned_by(@boxes + boxes) - @offer.earned_by(@boxes)
  gain_per_box = if boxes == 0 { 0.0 } else { F64(gain) / F64(boxes) }
  (gain_per_box, F64(@offer.get) / F64(@offer.buy))
}
