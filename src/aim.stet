// Decides whether an installation gets a plan, which is the way to a target that --to gives it.
import ./reading { Reading }
import ./targets { Targets }

// What --to means for one installation.
pub type Aim =
  | no_target
  | uncertain       // It may be any of several products, and one of them has a target.
  | past(Reading)   // Every release that it may be is later than this target.
  | reach(Reading)  // It gets a plan, which is an upgrade from the heading's earlier releases.

// True if there's a plan just when the readings are all of one product, and not all past its
// target, and the plan leads there from every earlier release that they name.
pub spec fn is_right_aim(aim: Aim, readings: [Reading], chosen: Targets) -> Bool {
  :reach(target) = aim
    else return every product, release in chosen { not can_reach(readings, product, release) }
  chosen.get(target.product) == target.release
    and can_reach(readings, target.product, target.release)
    and every origin: Size {
      target.upgraded_from.has(origin)
        == (origin < target.release and any reading in readings {
          reading.release == origin or reading.upgraded_from.has(origin)
        })
    }
}

spec fn can_reach(readings: [Reading], product: Size, release: Size) -> Bool {
  (every reading in readings { reading.product == product })
    and any reading in readings { reading.release <= release }
}

pub fn aim_for(readings: [Reading], chosen: Targets) -> Aim {
  claim is_right_aim(result, readings, chosen)

  if not readings.any(reading => chosen.has(reading.product)) { return :no_target }
  product = readings[0].product
  if readings.any(reading => reading.product != product) { return :uncertain }

  release = chosen[product]
  named = readings.flat_map(reading => reading.upgraded_from + [reading.release])
  target = Reading { product, release, upgraded_from: named.filter(each => each < release) }
  if readings.all(reading => reading.release > release) { :past(target) } else { :reach(target) }
}
