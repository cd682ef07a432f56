// What the claims mean by their words. These are written from the rules, and are kept apart from
// the code that they check.
part of proved

spec fn is_under_way(status: Status) -> Bool { status is :locked | :bridging | :coasting }

spec fn is_in_entry(status: Status) -> Bool { status is :approaching | :aligning }

spec fn awaits_lock(status: Status) -> Bool { status is :searching | :approaching | :aligning }

// Both bars place the wire, and neither finds a quarter more current in it than the other.
spec fn bars_agree(survey: Survey) -> Bool {
  survey.front is :wire(front)
    and survey.rear is :wire(rear)
    and front.strength <= 1.25 * rear.strength
    and rear.strength <= 1.25 * front.strength
}

// Both bars place the wire within half a coil spacing of their centers.
spec fn is_lined_up(survey: Survey, geometry: Geometry) -> Bool {
  survey.front is :wire(front)
    and survey.rear is :wire(rear)
    and front.offset.abs() <= F64(geometry.coil_spacing) / 2.0
    and rear.offset.abs() <= F64(geometry.coil_spacing) / 2.0
}

// Both bars find the wire's known strength, to within a tenth of it.
spec fn has_strength(survey: Survey, known: F64) -> Bool {
  survey.front is :wire(front)
    and survey.rear is :wire(rear)
    and 10.0 * (front.strength - known).abs() <= known
    and 10.0 * (rear.strength - known).abs() <= known
}

// Both bars find any known strength, to within a quarter of it.
spec fn is_near_known_strength(survey: Survey, settings: Config) -> Bool {
  known = settings.wire_strength else return true
  survey.front is :wire(front)
    and survey.rear is :wire(rear)
    and 4.0 * (front.strength - F64(known)).abs() <= F64(known)
    and 4.0 * (rear.strength - F64(known)).abs() <= F64(known)
}

spec fn agrees_at_known_strength(survey: Survey, settings: Config) -> Bool {
  claim if result { is_near_known_strength(survey, settings) }

  bars_agree(survey)
    and (if settings.wire_strength is some(known) { has_strength(survey, F64(known)) })
}

spec fn counts_toward_lock(survey: Survey, settings: Config) -> Bool {
  agrees_at_known_strength(survey, settings) and is_lined_up(survey, settings.geometry)
}

spec fn keeps_lock(survey: Survey, settings: Config) -> Bool {
  bars_agree(survey) and is_near_known_strength(survey, settings)
}

spec fn leading_bar(survey: Survey, motion: Motion) -> Sighting {
  match motion.direction {
    :forward => survey.front
    :backward => survey.rear
  }
}

spec fn counts_toward_takeover(survey: Survey, motion: Motion, settings: Config) -> Bool {
  not has_fault(survey)
    and motion.speed <= settings.limits.creep_speed
    and leading_bar(survey, motion) is :wire(fix)
    and fix.offset.abs() <= F64(settings.geometry.coil_spacing) / 2.0
    and (if settings.wire_strength is some(known) {
      10.0 * (fix.strength - F64(known)).abs() <= F64(known)
    })
}

spec fn is_over_wire(sighting: Sighting) -> Bool { sighting is :wire(_) | :distorted }

spec fn has_signal(survey: Survey) -> Bool {
  is_over_wire(survey.front)
    and is_over_wire(survey.rear)
    and (survey.front is :wire(_) or survey.rear is :wire(_))
}

spec fn has_fault(survey: Survey) -> Bool {
  survey.front is :unheard(:no_samples | :clipped | :bad_coil | :stale)
    or survey.rear is :unheard(:no_samples | :clipped | :bad_coil | :stale)
}

// Whether a block is lost, which depends on the status before it.
spec fn is_lost(before: Status, survey: Survey, motion: Motion) -> Bool {
  match before {
    :approaching => has_fault(survey)
    :aligning => has_fault(survey) or leading_bar(survey, motion) is not :wire(_)
    else => not has_signal(survey)
  }
}

// How many micrometers the wheels say that the truck went. A block lasts a hundredth of a second.
spec fn block_distance(motion: Motion) -> Int { 1000 * Int(motion.speed) / 100 }
