// A diary of the size that years of work would reach.
import ./diary { Diary, Mark }
import ./helpers { diary_of, march }

// Has four laws, and then an entry a day. Each knot gets five, of which one is about a sum. One
// entry in 20 stays tentative, and one in 45 is retracted a week later.
pub fn years_of_work(day_count: Int) -> Diary {
  var diary = diary_of([
    "for all K: g(K) <= u(K)",
    "for all K: s(K) <= 2g(K)",
    "for all K: 2u(K) <= c(K)",
    "for all J, K: u(J # K) <= u(J) + u(K)",
  ])
  for index in 0..day_count {
    (knot, other) = ("k_{index / 5}", "k_{index / 10}")
    texts = [
      "c({knot}) = 12", "s({knot}) = 4", "|u({knot}) - u({other})| <= 1",
      "u({knot} # {other}) >= 4", "u({knot}) <= {2 + index % 2}",
    ]
    day = march(5).plus_days(index) else march(5)
    mark = Mark { day, status: if index % 20 == 4 { :tentative } else { :proved } }
    number = diary.log(texts[index % 5], "A note.", mark) catch _ { panic("unreadable") }
    if index % 45 == 44 { diary.mark(number - 7, :retracted, day) }
  }

  diary
}
