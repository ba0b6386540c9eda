import sim
import ./fixtures

test "a number with eight places is read exactly, up to the far side of the Earth" (count: u8) {
  for _ in 0..count {
    length = sim.one_of([-1, 1]) * (Sim.below(40_000_000) * metre + Sim.below(metre))
    expect length_of(fixtures.written(length).to_float() else panic("that's a number")) == length
  }
}
