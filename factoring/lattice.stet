// Lattice reduction by the LLL algorithm, in de Weger's form, which only needs integers.

import ../integral { Integral, dot, nearest_div }

// Returns a basis for part of the lattice that these independent vectors span. That part has every
// vector whose squared length is at most `bound`.
pub fn keep_short<I: Integral>(take basis: List<List<I>>, bound: I) -> List<List<I>> {
  var lattice = Lattice.new(basis)
  lattice.reduce()

  // A vector that needs the last of the basis is at least as long as that one's height above the
  // others.
  var size = lattice.basis.size
  while size > 0 and lattice.volumes[size].compare(lattice.volumes[size - 1].mul(bound)) > 0 {
    size -= 1
  }

  copy lattice.basis[..size]
}

type Lattice<I: Integral> {
  basis: List<List<I>>,
  // volumes[k] is the squared volume that the first k vectors span.
  volumes: List<I>,
  // For j < k, slants[k][j] is the Gram-Schmidt coefficient of vector k on j, times volumes[j + 1].
  slants: List<List<I>>,
}

fn Lattice.new(take basis: List<List<I>>) -> Lattice<I> {
  var volumes: List<I> = [I.from_int(1)], slants = List<List<I>>()
  for k, vector in basis {
    slants.push([])
    for j in 0..=k {
      var entry = dot(vector, basis[j])
      for i in 0..j {
        entry = volumes[i + 1].mul(entry).sub(slants[k][i].mul(slants[j][i])).floor_div(volumes[i])
      }

      if j < k { slants[k].push(entry) } else { volumes.push(entry) }
    }
  }

  Lattice { basis, volumes, slants }
}

fn Lattice.reduce(edit self) {
  var k = 1
  while k < @basis.size {
    @shorten(k, k - 1)

    // Lovász's condition: swap two neighbors if that takes a quarter off a squared volume.
    slant = @slants[k][k - 1]
    swapped = @volumes[k - 1].mul(@volumes[k + 1]).add(slant.mul(slant)).floor_div(@volumes[k])
    if swapped.mul(I.from_int(4)).compare(@volumes[k].mul(I.from_int(3))) < 0 {
      @swap_down(k, swapped)
      k = max(k - 1, 1)
    } else {
      for j in reverse 0..k - 1 { @shorten(k, j) }
      k += 1
    }
  }
}

// Subtracts from vector k the multiple of an earlier vector j that leaves it the least slanted.
fn Lattice.shorten(edit self, k: Int, j: Int) {
  if @slants[k][j].bit_length() + 1 < @volumes[j + 1].bit_length() { return }
  times = nearest_div(@slants[k][j], @volumes[j + 1])
  if times.sign() == 0 { return }

  for i in 0..@basis[k].size { @basis[k][i] = @basis[k][i].sub(times.mul(@basis[j][i])) }
  for i in 0..j { @slants[k][i] = @slants[k][i].sub(times.mul(@slants[j][i])) }
  @slants[k][j] = @slants[k][j].sub(times.mul(@volumes[j + 1]))
}

// Swaps vectors k - 1 and k, after which the first k vectors have the squared volume `swapped`.
fn Lattice.swap_down(edit self, k: Int, take swapped: I) {
  slant = @slants[k].remove(k - 1)
  for i in k + 1..@basis.size {
    on_lower = @slants[i][k - 1]
    on_upper = @slants[i][k]
    upper = @volumes[k + 1].mul(on_lower).sub(slant.mul(on_upper)).floor_div(@volumes[k])
    lower = @volumes[k - 1].mul(on_upper).add(slant.mul(on_lower)).floor_div(@volumes[k])
    @slants[i][k - 1] = lower
    @slants[i][k] = upper
  }

  @basis.swap(k - 1, k)
  @slants.swap(k - 1, k)
  @slants[k].push(slant)
  @volumes[k] = swapped
}
