// Every speck of dust is either on the glass or on one foot's toes.
import ./feet { Foot }
import ./glass { pad_radius }
import ./grip { Specks, toe_capacity }
import ./point { Point, point, polar }

pub type Dust { pub readonly on_glass: List<Point>, toes: [Specks; 4], pub readonly total: Size }
  // Dust only moves. It never multiplies, and it never vanishes.
  claim @on_glass.size + @toes[0] + @toes[1] + @toes[2] + @toes[3] == @total

pub fn Dust.new(take specks: List<Point>) -> Dust {
  claim result.total == specks.size and identical(result.on_glass, specks)

  Dust { total: specks.size, on_glass: specks, toes: [0; 4] }
}

pub fn Dust.on_toes(self, foot: Foot) -> Specks { @toes[Int(foot)] }

pub fn is_under_pad(speck: Point, pad: Point) -> Bool {
  gap = speck - pad
  gap.x * gap.x + gap.y * gap.y < pad_radius * pad_radius
}

// What the foot would be carrying if it were planted here.
pub fn Dust.after_planting(self, foot: Foot, pad: Point) -> Specks {
  min(@on_toes(foot) + @on_glass.count(speck => is_under_pad(speck, pad)), toe_capacity)
}

// The specks under the pad cling to the foot, until its toes have no room for more.
pub fn Dust.pick_up(edit self, foot: Foot, pad: Point) {
  claim @total == old @total
  claim @on_toes(foot) == (old self).after_planting(foot, pad)
  claim every other: Foot {
    other == foot or @on_toes(other) == (old self).on_toes(other)
  }

  // The specks that left the glass were all under the pad, and none was pushed about.
  claim identical(away_from(pad, @on_glass), away_from(pad, old @on_glass))
  claim is_no_dustier(@on_glass, old @on_glass)
  claim @on_toes(foot) == toe_capacity or count_under(pad, @on_glass) == 0

  var carried = @on_toes(foot), left = List<Point>()
  for index, speck in @on_glass {
    invariant left.size + carried == index + @on_toes(foot)
    invariant carried == min(
      @on_toes(foot) + @on_glass[..index].count(seen => is_under_pad(seen, pad)),
      toe_capacity,
    )
    invariant is_no_dustier(left, @on_glass[..index])

    if carried < toe_capacity and is_under_pad(speck, pad) {
      carried += 1
    } else {
      left.push(speck)
    }
  }

  @on_glass = left
  @toes[Int(foot)] = carried
}

pub spec fn away_from(pad: Point, specks: [Point]) -> [Point] {
  specks.filter(speck => not is_under_pad(speck, pad))
}

pub spec fn count_under(pad: Point, specks: [Point]) -> Int {
  specks.count(speck => is_under_pad(speck, pad))
}

// Wherever a pad is put, it finds no more specks than it would have before.
pub spec fn is_no_dustier(after: [Point], before: [Point]) -> Bool {
  every pad: Point { count_under(pad, after) <= count_under(pad, before) }
}

// Up to `count` specks come off the foot, and stay on the glass where its pad was.
pub fn Dust.shed(edit self, foot: Foot, pad: Point, count: Specks) {
  claim @total == old @total
  claim @on_toes(foot) == max((old self).on_toes(foot) - count, 0)
  claim every other: Foot {
    other == foot or @on_toes(other) == (old self).on_toes(other)
  }

  claim identical(@on_glass, old @on_glass + left_by(pad, min(count, (old self).on_toes(foot))))

  dropped = min(count, @on_toes(foot))
  for index in 0..dropped { @on_glass.push(pad + place_in_print(index)) }
  @toes[Int(foot)] -= dropped
}

// Where this many specks lie once they've come off a pad.
pub spec fn left_by(pad: Point, count: Int) -> [Point] {
  range_list(0, count).map(index => pad + place_in_print(index))
}

// Specks land on a sunflower's spiral, so that none hides another and all are within the pad.
fn place_in_print(index: Int) -> Point { polar(2.4 * F64(index), 7.0 + F64(index) * 0.9) }
