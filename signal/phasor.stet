// The amplitude and phase of a tone, as a complex number.
pub data Phasor { re: F64, im: F64 }

pub Phasor is vector

pub fn Phasor.polar(amplitude: F64, phase: F64) -> Phasor {
  Phasor { re: amplitude * phase.cos(), im: amplitude * phase.sin() }
}

pub fn Phasor.power(self) -> F64 { @re * @re + @im * @im }

pub fn Phasor.amplitude(self) -> F64 { @power().sqrt() }

pub fn Phasor.times(self, other: Phasor) -> Phasor {
  Phasor { re: @re * other.re - @im * other.im, im: @re * other.im + @im * other.re }
}

// Turns the phasor so that `re` is the part that's in phase with `reference`, whose amplitude is 1.
pub fn Phasor.relative_to(self, reference: Phasor) -> Phasor {
  Phasor {
    re: @re * reference.re + @im * reference.im,
    im: @im * reference.re - @re * reference.im,
  }
}
