// How to measure out a volume with the pipettes at hand.
import ./bench { Draw, max_draws }
import ./setup { Milliliters, Pipette, PositiveVolume }
import ./uncertainty

// Equal fillings of one pipette, which is given by its position in the setup.
data Fillings { pipette: Size, setting_ml: Milliliters, times: Size }

// What one transfer draws. It uses two settings at most, so that it's easy to follow.
pub type Aliquot {
  bulk: Fillings?,
  rest: Fillings,
  pub readonly volume_ml: Milliliters,
  pub readonly draw_count: Int,
}

fn Aliquot.new(bulk: Fillings?, rest: Fillings) -> Aliquot {
  Aliquot {
    bulk,
    rest,
    volume_ml: (bulk?.volume_ml() else 0) + rest.volume_ml(),
    draw_count: (bulk?.times else 0) + rest.times,
  }
}

pub fn Aliquot.variance(self, pipettes: [Pipette]) -> F64 {
  // A pipette repeats its error, whatever it's set to.
  if @bulk?.pipette == @rest.pipette {
    return Fillings { ..@rest, times: @draw_count }.variance(pipettes, @volume_ml)
  }

  (@bulk?.variance(pipettes, @volume_ml) else 0) + @rest.variance(pipettes, @volume_ml)
}

// What it adds on top of that, if the pipettes already have these shares in the source. That's the
// middle term of (share + more)².
pub fn Aliquot.repeat_variance(self, pipettes: [Pipette], shares: [F64]) -> F64 {
  overlap = (@bulk?.overlap(pipettes, shares) else 0) + @rest.overlap(pipettes, shares)
  2 * overlap / F64(@volume_ml) / 3
}

pub fn Aliquot.added_to(self, pipettes: [Pipette], take shares: List<F64>) -> List<F64> {
  for part in [@bulk, some(@rest)] {
    fillings = part else continue
    shares[fillings.pipette] += fillings.tolerance_ml(pipettes) / F64(@volume_ml)
  }

  shares
}

pub fn Aliquot.draws(self, pipettes: [Pipette]) -> List<Draw> {
  (@bulk?.draws(pipettes) else []) + @rest.draws(pipettes)
}

fn Fillings.volume_ml(self) -> Milliliters { @setting_ml * @times }

fn Fillings.tolerance_ml(self, pipettes: [Pipette]) -> F64 {
  F64(pipettes[@pipette].tolerance_ml * @times)
}

fn Fillings.variance(self, pipettes: [Pipette], total_ml: Milliliters) -> F64 {
  uncertainty.relative_variance(@tolerance_ml(pipettes), F64(total_ml))
}

fn Fillings.overlap(self, pipettes: [Pipette], shares: [F64]) -> F64 {
  shares[@pipette] * @tolerance_ml(pipettes)
}

fn Fillings.draws(self, pipettes: [Pipette]) -> List<Draw> {
  draw = Draw { pipette: pipettes[@pipette].name, volume_ml: PositiveVolume(@setting_ml) }
  List.filled(@times, draw)
}

// The volume that's wanted, and the least and the most that would do.
pub data Need { ideal_ml: Milliliters, low_ml: Milliliters, high_ml: Milliliters }

// Offers aliquots that meet the need: from each pipette alone, and from one that's filled to the
// top for the bulk of it, with another for the rest.
pub fn each_meeting(pipettes: [Pipette], need: Need, offer: fn(Aliquot)) {
  // One filling fewer than fits can leave a rest that's easier to measure.
  each_split(pipettes, need, fewer: 1, offer)
}

// Also offers those that are more trouble, but may be more certain: any split between two pipettes,
// and the most that would do.
pub fn each_meeting_with_care(pipettes: [Pipette], need: Need, offer: fn(Aliquot)) {
  each_split(pipettes, need, fewer: max_draws, offer)
  if need.high_ml > need.low_ml {
    generous = Need { ..need, low_ml: max(need.low_ml, need.ideal_ml), ideal_ml: need.high_ml }
    each_split(pipettes, generous, fewer: max_draws, offer)
  }
}

// The bulk has as many fillings as fit, or up to `fewer` less.
fn each_split(pipettes: [Pipette], need: Need, fewer: Size, offer: fn(Aliquot)) {
  require need.low_ml > 0

  if need.low_ml > need.high_ml { return }
  for first, pipette in pipettes {
    alone = complete(pipettes, none, first, need) else uneven(pipettes, first, need)
    if alone is some(aliquot) { offer(aliquot) }

    top_ml = top_setting(pipette)
    most = (need.low_ml.units - 1) / top_ml.units
    for times in max(most - fewer, 1)..=min(most, max_draws - 1) {
      bulk = Fillings { pipette: first, setting_ml: top_ml, times }
      for second in 0..pipettes.size {
        if second == first { continue }
        if complete(pipettes, bulk, second, need) is some(aliquot) { offer(aliquot) }
      }
    }
  }
}

// Makes up the rest of the need with as few fillings of one pipette as can reach it.
fn complete(pipettes: [Pipette], bulk: Fillings?, pipette: Size, need: Need) -> Aliquot? {
  bulk_ml = bulk?.volume_ml() else 0
  if bulk_ml + pipettes[pipette].min_ml > need.high_ml { return none }

  top_ml = top_setting(pipettes[pipette])
  times = (need.low_ml - bulk_ml).units.ceil_div(top_ml.units)
  if (bulk?.times else 0) + times > max_draws { return none }

  // If the source is short, the most that would do can be less than the ideal.
  each_ml = (need.ideal_ml - bulk_ml).div(times, :half_even)
  most_ml = highest_setting(pipettes[pipette], (need.high_ml - bulk_ml).div(times, :floor))
  setting_ml = min(nearest_setting(pipettes[pipette], each_ml), most_ml)
  aliquot = Aliquot(bulk, Fillings { pipette, setting_ml, times })
  if need.low_ml <= aliquot.volume_ml <= need.high_ml { aliquot } else { none }
}

// Equal fillings can skip over the need. So this sets some of them one step higher than the others,
// which reaches every volume that the pipette can measure.
fn uneven(pipettes: [Pipette], at: Size, need: Need) -> Aliquot? {
  pipette = pipettes[at]
  step_ml = pipette.step_ml else return none
  top_ml = top_setting(pipette)
  for times in need.low_ml.units.ceil_div(top_ml.units)..=max_draws {
    // Steps are counted up from the minimum, for all of the fillings together.
    base_ml = pipette.min_ml * times
    fewest = max((need.low_ml - base_ml).units.ceil_div(step_ml.units), 0)
    most = (min(need.high_ml, top_ml * times) - base_ml).units.floor_div(step_ml.units)
    if fewest > most { continue }

    steps =
      ((need.ideal_ml - base_ml + step_ml.div(2, :floor)).units / step_ml.units).clamp(fewest, most)
    (setting_ml, raised) = (pipette.min_ml + step_ml * (steps / times), steps % times)
    higher = Fillings { pipette: at, setting_ml: setting_ml + step_ml, times: raised }
    lower = Fillings { pipette: at, setting_ml, times: times - raised }
    return Aliquot(if raised > 0 { higher } else { none }, lower)
  }

  none
}

// Returns a few simple aliquots from each pipette, for solutions whose strength is free to choose.
pub fn handy(pipettes: [Pipette]) -> List<Aliquot> {
  var found = List<Aliquot>()
  for at, pipette in pipettes {
    top_ml = top_setting(pipette)
    half_ml = nearest_setting(pipette, top_ml.div(2, :half_even))
    for setting_ml in [pipette.min_ml, half_ml, top_ml] {
      found.push_unique(Aliquot(none, Fillings { pipette: at, setting_ml, times: 1 }))
    }

    for times in 2..=3 {
      found.push(Aliquot(none, Fillings { pipette: at, setting_ml: top_ml, times }))
    }
  }

  found
}

// Returns more of them, which can be more certain: large ones for large flasks, and ones that two
// pipettes share.
pub fn handy_with_care(pipettes: [Pipette]) -> List<Aliquot> {
  full = List.filled_by(pipettes.size, at => Fillings {
    pipette: at,
    setting_ml: top_setting(pipettes[at]),
    times: 1,
  })

  var found = handy(pipettes)
  for at, filling in full {
    for times in 4..=max_draws { found.push(Aliquot(none, Fillings { ..filling, times })) }
    for other in full[..at] { found.push(Aliquot(other, filling)) }
  }

  found
}

fn top_setting(pipette: Pipette) -> Milliliters { highest_setting(pipette, pipette.max_ml) }

// Returns the pipette's minimum if even that is over the limit.
fn highest_setting(pipette: Pipette, limit_ml: Milliliters) -> Milliliters {
  step_ml = pipette.step_ml else return pipette.min_ml
  span_ml = limit_ml.clamp(pipette.min_ml, pipette.max_ml) - pipette.min_ml
  pipette.min_ml + step_ml * (span_ml.units / step_ml.units)
}

// The result may be over the pipette's top setting.
fn nearest_setting(pipette: Pipette, wanted_ml: Milliliters) -> Milliliters {
  step_ml = pipette.step_ml else return pipette.min_ml
  if wanted_ml <= pipette.min_ml { return pipette.min_ml }
  steps = ((wanted_ml - pipette.min_ml).units + step_ml.units / 2) / step_ml.units
  pipette.min_ml + step_ml * steps
}
