// Finds the tactile bump, which is the largest fall in force as the key goes down.

// `peak` and `valley` are indexes into the press.
pub data Bump { peak: Size, valley: Size, drop: Int }

pub fn find(press: [Int], noise: Size) -> Bump? {
  claim if result is some(bump) { is_real(bump, press, noise) }

  // No fall is larger than the one that's found, and none that exceeds the noise is missed.
  claim every valley in 0..press.size {
    every peak in 0..valley { press[peak] - press[valley] <= (result?.drop else noise) }
  }

  var found: Bump? = none, highest = 0
  for at, force in press {
    if force > press[highest] { highest = at }
    drop = press[highest] - force
    if drop > (found?.drop else noise) { found = Bump { peak: highest, valley: at, drop } }
  }

  found
}

pub spec fn is_real(bump: Bump, press: [Int], noise: Int) -> Bool {
  bump.peak < bump.valley < press.size
    and bump.drop == press[bump.peak] - press[bump.valley]
    and bump.drop > noise
}

expect find([0, 50, 48, 60, 45, 70], 5) == Bump { peak: 3, valley: 4, drop: 15 }
expect find([0, 50, 45, 60], 5) is none
expect find([0, 50, 44, 60], 5) is not none
expect find([], 0) is none
