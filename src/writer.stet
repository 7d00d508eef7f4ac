// Writes a named-field record as two lines, and reports what they couldn't hold.

import time
import ./columns { Line }
import ./elements { Elements, Field, FirstLine, Scientific, SecondLine }
import ./encode
import ./epochs
import ./omm { Given, NamedField, WriteError }
import ./restore
import ./rounding { Fitted, angle, is_exactly, scientific }

// A field whose written value isn't the given one. It's wrapped if a whole turn was added or
// dropped, or if the revolution count rolled over.
pub data Change { field: Field, was_rounded: Bool, was_wrapped: Bool, given: Text, written: Text }

pub Change is Shown {
  fn text(self) -> Text {
    how = if not @was_wrapped {
      "rounded"
    } else if @was_rounded {
      "rounded and wrapped"
    } else {
      "wrapped"
    }

    "{@field.key} was {how} from {@given} to {@written}"
  }
}

// `elements` is exactly what the lines hold. The changes are in the order of their columns.
pub data Written { first: Line, second: Line, elements: Elements, changes: List<Change> }

pub fn write(fields: [NamedField]) -> Written fails WriteError {
  claim if succeeds { is_nearest(result.elements, omm.read(fields)) }
  claim if succeeds {
    reports_all(result.changes.map(change => change.loss()), result.elements, omm.read(fields))
  }

  // The text that's sent on is valid, and holds those very values.
  claim if succeeds {
    restore.is_sound(result.first)
      and restore.is_sound(result.second)
      and restore.values_in(result.first) == :first(result.elements.first)
      and restore.values_in(result.second) == :second(result.elements.second)
  }

  claim if omm.read(fields) returns given { succeeds == can_be_held(given) }

  (orbit, losses) = fit(omm.read(fields))
  Written {
    first: encode.first_line(orbit.first),
    second: encode.second_line(orbit.second),
    elements: orbit,
    changes: losses.map(loss => Change {
      field: loss.field,
      was_rounded: loss.was_rounded,
      was_wrapped: loss.was_wrapped,
      given: omm.value_of(fields, loss.field),
      written: value_text(orbit, loss.field) else panic("only values are rounded"),
    }),
  }
}

type Loss { field: Field, was_rounded: Bool, was_wrapped: Bool }

fn Change.loss(self) -> Loss {
  Loss { field: @field, was_rounded: @was_rounded, was_wrapped: @was_wrapped }
}

// Whether no value is out of range. Each rounding's own claim gives its range.
spec fn can_be_held(given: Given) -> Bool {
  epochs.nearest(given.epoch) is not none
    and rounding.mean_motion_dot(given.mean_motion_dot) is not none
    and scientific(given.mean_motion_ddot) is not none
    and scientific(given.bstar) is not none
    and rounding.inclination(given.inclination) is not none
    and angle(given.ascending_node) is not none
    and rounding.eccentricity(given.eccentricity) is not none
    and angle(given.argument_of_perigee) is not none
    and angle(given.mean_anomaly) is not none
    and rounding.mean_motion(given.mean_motion) is not none
    and given.revolution_number >= 0
}

// Every value is the given one, or the nearest that its columns hold.
spec fn is_nearest(orbit: Elements, given: Given) -> Bool {
  Elements { first, second } = orbit
  first.satellite == given.satellite
    and first.classification == given.classification
    and first.designator == given.designator
    and epochs.is_nearest(first.epoch, given.epoch)
    and rounding.is_nearest(first.mean_motion_dot.units, given.mean_motion_dot)
    and rounding.is_nearest_scientific(first.mean_motion_ddot, given.mean_motion_ddot)
    and rounding.is_nearest_scientific(first.bstar, given.bstar)
    and first.ephemeris_type == given.ephemeris_type
    and first.element_set_number == given.element_set_number
    and rounding.is_nearest(second.inclination.units, given.inclination)
    and rounding.is_nearest_angle(second.ascending_node, given.ascending_node)
    and rounding.is_nearest(second.eccentricity.units, given.eccentricity)
    and rounding.is_nearest_angle(second.argument_of_perigee, given.argument_of_perigee)
    and rounding.is_nearest_angle(second.mean_anomaly, given.mean_anomaly)
    and rounding.is_nearest(second.mean_motion.units, given.mean_motion)
    and second.revolution_number == given.revolution_number % 100_000
}

// Whether a field has the very value that was given.
spec fn is_unchanged(field: Field, orbit: Elements, given: Given) -> Bool {
  Elements { first, second } = orbit
  match field {
    :line_number | :checksum => true
    :satellite => first.satellite == given.satellite
    :classification => first.classification == given.classification
    :designator => first.designator == given.designator
    :epoch => epochs.is_exactly(first.epoch, given.epoch)
    :mean_motion_dot => is_exactly(first.mean_motion_dot.units, given.mean_motion_dot)
    :mean_motion_ddot =>
      rounding.is_exact_scientific(first.mean_motion_ddot, given.mean_motion_ddot)
    :bstar => rounding.is_exact_scientific(first.bstar, given.bstar)
    :ephemeris_type => first.ephemeris_type == given.ephemeris_type
    :element_set_number => first.element_set_number == given.element_set_number
    :inclination => is_exactly(second.inclination.units, given.inclination)
    :ascending_node => is_exactly(second.ascending_node.units, given.ascending_node)
    :eccentricity => is_exactly(second.eccentricity.units, given.eccentricity)
    :argument_of_perigee => is_exactly(second.argument_of_perigee.units, given.argument_of_perigee)
    :mean_anomaly => is_exactly(second.mean_anomaly.units, given.mean_anomaly)
    :mean_motion => is_exactly(second.mean_motion.units, given.mean_motion)
    :revolution_number => second.revolution_number == given.revolution_number
  }
}

spec fn reports_all(losses: [Loss], orbit: Elements, given: Given) -> Bool {
  every field: Field {
    losses.any(loss => loss.field == field) == not is_unchanged(field, orbit, given)
  }
}

fn fit(given: Given) -> (Elements, List<Loss>) fails WriteError {
  claim succeeds == can_be_held(given)
  claim if succeeds { is_nearest(result.0, given) }
  claim if succeeds { reports_all(result.1, result.0, given) }

  var losses = List<Loss>()
  first = FirstLine {
    satellite: given.satellite,
    classification: given.classification,
    designator: given.designator,
    epoch: noted(edit losses, :epoch, epochs.nearest(given.epoch)),
    mean_motion_dot: noted(
      edit losses,
      :mean_motion_dot,
      rounding.mean_motion_dot(given.mean_motion_dot),
    ),
    mean_motion_ddot: noted(edit losses, :mean_motion_ddot, scientific(given.mean_motion_ddot)),
    bstar: noted(edit losses, :bstar, scientific(given.bstar)),
    ephemeris_type: given.ephemeris_type,
    element_set_number: given.element_set_number,
  }

  second = SecondLine {
    satellite: given.satellite,
    inclination: noted(edit losses, :inclination, rounding.inclination(given.inclination)),
    ascending_node: noted(edit losses, :ascending_node, angle(given.ascending_node)),
    eccentricity: noted(edit losses, :eccentricity, rounding.eccentricity(given.eccentricity)),
    argument_of_perigee: noted(edit losses, :argument_of_perigee, angle(given.argument_of_perigee)),
    mean_anomaly: noted(edit losses, :mean_anomaly, angle(given.mean_anomaly)),
    mean_motion: noted(edit losses, :mean_motion, rounding.mean_motion(given.mean_motion)),
    revolution_number: noted(
      edit losses,
      :revolution_number,
      rounding.revolution_number(given.revolution_number),
    ),
  }

  (Elements { first, second }, losses)
}

// Takes a value from its rounding, and notes any loss.
fn noted<T>(edit losses: List<Loss>, field: Field, take fitted: Fitted<T>?) -> T fails WriteError {
  held = take fitted else fail :out_of_range(field)
  Fitted { value, was_rounded, was_wrapped } = take held
  if was_rounded or was_wrapped { losses.push(Loss { field, was_rounded, was_wrapped }) }
  value
}

// Returns an orbit as a named-field record, with each value exact.
pub fn named_fields(orbit: Elements) -> List<NamedField> {
  Field.all.filter_map(field => NamedField { name: field.key, value: try value_text(orbit, field) })
}

fn value_text(orbit: Elements, field: Field) -> Text? {
  Elements { first, second } = orbit
  match field {
    :line_number | :checksum => none
    :satellite => "{first.satellite}"
    :classification => "{Char(first.classification.letter)}"
    :designator =>
      first.designator.map(known => "{known.year}-{known.launch.zero_pad(3)}{known.piece}")
    :epoch => time.format(epochs.moment_of(first.epoch))
    :mean_motion_dot => "{first.mean_motion_dot}"
    :mean_motion_ddot => scientific_text(first.mean_motion_ddot)
    :bstar => scientific_text(first.bstar)
    :ephemeris_type => "{first.ephemeris_type}"
    :element_set_number => "{first.element_set_number}"
    :inclination => "{second.inclination}"
    :ascending_node => "{second.ascending_node}"
    :eccentricity => "{second.eccentricity}"
    :argument_of_perigee => "{second.argument_of_perigee}"
    :mean_anomaly => "{second.mean_anomaly}"
    :mean_motion => "{second.mean_motion}"
    :revolution_number => "{second.revolution_number}"
  }
}

// Gives the line's own digits and exponent, as in -0.11606e-4.
fn scientific_text(value: Scientific) -> Text {
  if value.mantissa == 0 { return "0" }

  sign = if value.mantissa < 0 { "-" } else { "" }
  "{sign}0.{value.mantissa.abs().zero_pad(5)}e{value.exponent + 5}"
}
