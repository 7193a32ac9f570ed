// A product's lane gives it a color and a pattern, and keeps its line apart from the others.
import ./products { ProductId }

pub const lane_count = 12

pub type Lane = Int where 0 <= it < lane_count

const all_lanes: List<Lane> = List.filled_by(lane_count, lane => lane)

// A lane that follows from the id doesn't change as other products come and go.
fn usual_lane(id: ProductId) -> Lane { Int(id).floor_mod(lane_count) }

// Each product gets its usual lane, or a spare one if an earlier product has that.
pub fn assign(ids: [ProductId]) -> List<Lane> {
  claim result.size == ids.size

  // No lane repeats until all of them are taken.
  claim every later in 0..min(ids.size, lane_count) {
    every earlier in 0..later { result[earlier] != result[later] }
  }

  var lanes = List<Lane>()
  for id in ids {
    usual = usual_lane(id)
    lanes.push(if lanes.has(usual) { spare(lanes) else usual } else { usual })
  }

  lanes
}

fn spare(taken: [Lane]) -> Lane? {
  claim if result is some(lane) { not taken.has(lane) } else { taken.size >= lane_count }

  if all_lanes.first_where(lane => not taken.has(lane)) is some(lane) { return lane }
  proof pigeonhole(all_lanes, lane => lane, taken)
  none
}

// The first id from `least` on whose usual lane isn't taken, if there's such a lane.
pub fn id_for_spare_lane(least: Int, taken: [Lane]) -> ProductId {
  claim Int(result) >= least

  for number in least..least + lane_count {
    if not taken.has(usual_lane(ProductId(number))) { return ProductId(number) }
  }

  ProductId(least)
}

expect assign([0, 5, 12, 13].map(id => ProductId(id))) == [0, 5, 1, 2]
expect assign(List.filled_by(14, id => ProductId(id)))[11..] == [11, 0, 1]
expect id_for_spare_lane(12, [0, 1, 3]) == ProductId(14)
expect id_for_spare_lane(12, all_lanes) == ProductId(12)
