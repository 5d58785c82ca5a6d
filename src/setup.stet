// What a manager lists for a run: the glassware, the stock and the strengths to make.
import json { Json }

pub type Name = Text where not it.is_blank() and it.size <= 200, "must have 1 to 200 bytes"

// Volumes are exact to 0.1 µL.
pub type Milliliters = Decimal(4)
pub type Volume = Milliliters where 0 <= it <= 100_000
pub type PositiveVolume = Milliliters where 0 < it <= 100_000

// Strengths and readings are in the setup's own unit.
pub type Concentration = Decimal(9)
pub type Strength = Concentration where 0 < it <= 1_000_000_000

pub type Percentage = Decimal(3)
pub type Percent = Percentage where 0 <= it < 100
pub type Limit = Percentage where 0 < it < 100

// 100%, in the units of a Percent.
pub const whole = 100_000

// A pipette is set to `min_ml` plus any number of steps. One with a fixed volume has the same
// minimum and maximum, and needs no step.
pub data Pipette {
  name: Name,
  min_ml: PositiveVolume,
  max_ml: PositiveVolume,
  step_ml: PositiveVolume?,
  tolerance_ml: Volume,
}
  where min_ml == max_ml or (min_ml < max_ml and step_ml is not none),
    "needs min_ml equal to max_ml, or else below it and with a step_ml"

// All of the volumetric flasks of one size.
pub data Flask { size_ml: PositiveVolume, count: FlaskCount, tolerance_ml: Volume }
pub type FlaskCount = Int where 1 <= it <= 10_000

// The uncertainty is the expanded one (k = 2) from the stock's certificate.
pub data Stock {
  name: Name,
  strength: Strength,
  uncertainty_percent: Percent,
  volume_ml: PositiveVolume,
}

// `volume_ml` is how much has to be left for the analyzer, once every other solution is made.
// The limit is on its standard's expanded uncertainty.
pub data Target {
  strength: Strength,
  volume_ml: PositiveVolume,
  max_uncertainty_percent: Limit? = none,
}

pub fn Target.has_limit(self) -> Bool { @max_uncertainty_percent is not none }

pub type Pipettes = List<Pipette>
  where 1 <= it.size <= 16 and every i in 0..it.size {
    every j in 0..i { it[i].name != it[j].name }
  }, "must have 1 to 16 pipettes, with different names"

pub type Flasks = List<Flask>
  where 1 <= it.size <= 12 and every i in 0..it.size {
    every j in 0..i { it[i].size_ml != it[j].size_ml }
  }, "must have 1 to 12 different sizes"

pub type Targets = List<Target> where 1 <= it.size <= 20

pub data Setup {
  unit: Name,
  stock: Stock,
  pipettes: Pipettes,
  flasks: Flasks,
  targets: Targets,
  target_tolerance_percent: Percent,   // how far a calculated strength may be from its target
  reading_tolerance_percent: Percent,  // how far a reading may be from the calculated strength
}

pub Setup is Json

// Of any two targets, the top of one's tolerance is below the bottom of the other's.
pub spec fn keeps_targets_apart(setup: Setup) -> Bool {
  are_apart(
    setup.targets.map(target => target.strength.units),
    setup.target_tolerance_percent.units,
  )
}

spec fn are_apart(strengths: [Int], tolerance: Int) -> Bool {
  every i, one in strengths {
    every j, other in strengths {
      i == j or is_below(one, other, tolerance) or is_below(other, one, tolerance)
    }
  }
}

spec fn is_below(weak: Int, strong: Int, tolerance: Int) -> Bool {
  hundred = Percentage(100).units
  weak * (hundred + tolerance) < strong * (hundred - tolerance)
}

// Returns true if one solution could be within tolerance of two targets, and so be counted twice.
pub fn Setup.has_overlapping_targets(self) -> Bool {
  claim result != keeps_targets_apart(self)

  strengths = @targets.map(target => target.strength.units).sorted()
  tolerance = @target_tolerance_percent.units
  prove are_apart(strengths, tolerance) == keeps_targets_apart(self)
  any i in 1..strengths.size {
    i128(strengths[i - 1]) * (whole + tolerance) >= i128(strengths[i]) * (whole - tolerance)
  }
}

pub fn Setup.has_limits(self) -> Bool { @targets.any(target => target.has_limit()) }

// No solution is more certain than its stock, so such a limit could never be met.
pub fn Setup.has_limit_below_stock(self) -> Bool {
  @targets.any(
    target => target.max_uncertainty_percent is some(limit) and limit < @stock.uncertainty_percent
  )
}

pub fn Setup.pipette(self, name: Str) -> read Pipette? {
  from self

  @pipettes.first_where(pipette => pipette.name == name)
}

pub fn Setup.flask(self, size_ml: Milliliters) -> Flask? {
  @flasks.first_where(flask => flask.size_ml == size_ml)
}
