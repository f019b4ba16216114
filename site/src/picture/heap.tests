import ../bench { heap_place }
import ../ruler { is_on_bench }

test "a heap of all the silk stays in the rectangle that's brought into view" {
  for step in 0..=57_000 {
    expect is_on_bench(Heap { center: heap_place, waste: F32(step) * 10_000 }.top())
  }
}
