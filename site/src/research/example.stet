// Eight months of an imagined knot theorist's diary. She works through published results, with one
// slip that she retracts, and one old conjecture that turns out to be false.
import time { Date }
import ./diary { Diary, Mark, Status }

data Line { days_ago: Int, status: Status, text: Text, note: Text }

fn proved(days_ago: Int, text: Str, note: Str = "") -> Line {
  Line { days_ago, status: :proved, text, note }
}

fn tentative(days_ago: Int, text: Str, note: Str) -> Line {
  Line { days_ago, status: :tentative, text, note }
}

const lines: List<Line> = [
  proved(240, "for all K: g_4(K) <= u(K)", "Crossing changes trace out a surface in the 4-ball."),
  proved(240, "u(3_1) <= 1", "I begin with the crude bound: under half of the crossings."),
  proved(240, "u(5_1) <= 2"),
  proved(240, "u(7_1) <= 3"),
  proved(240, "u(7_4) <= 3"),
  proved(240, "u(8_19) <= 3"),
  proved(240, "u(9_10) <= 4"),
  proved(240, "u(10_11) <= 4"),
  proved(240, "u(10_47) <= 4"),
  proved(240, "u(10_139) <= 4"),
  proved(240, "for all K: |sigma(K)|/2 <= g_4(K)", "Murasugi. The signature σ can be negative."),
  proved(226, "sigma(3_1) = -2", "From the Seifert matrix."),
  proved(222, "sigma(5_1) = -4"),
  proved(217, "sigma(7_1) = -6"),
  proved(209, "sigma(8_19) = -6", "This is the torus knot T(3,4)."),
  proved(202, "sigma(7_4) = -2"),
  proved(195, "sigma(9_10) = -4"),
  proved(186, "sigma(10_11) = -2"),
  proved(181, "sigma(10_47) = -4"),
  proved(174, "sigma(10_139) = -6", "Not quite enough, this time."),
  proved(163, "for all K: u(K*) = u(K)", "A star marks the mirror image."),
  proved(163, "for all K: sigma(K*) = -sigma(K)", "A mirror changes the signature's sign."),
  proved(152, "for all J, K: u(J # K) <= u(J) + u(K)", "Untie one, and then the other."),
  proved(150, "u(3_1 # 5_1*) >= 2", "Scharlemann: a knot that one change unties is prime."),
  proved(147, "|u(3_1 # 7_1*) - u(3_1 # 5_1*)| <= 1", "One crossing change turns 7₁ into 5₁."),
  proved(147, "|u(5_1 # 7_1*) - u(3_1 # 7_1*)| <= 1", "And one turns 5₁ into 3₁."),
  tentative(140, "for all J, K: u(J # K) = u(J) + u(K)", "Additivity. Everyone believes it."),
  proved(131, "for all J, K: sigma(J # K) = sigma(J) + sigma(K)", "In my sums they partly cancel."),
  proved(110, "u(7_4) = 2", "A diagram gives 2, and Lickorish's linking form rules out 1."),
  proved(101, "u(9_10) <= 3", "Found in the minimal diagram."),
  tentative(96, "u(9_10) >= 3", "Owens's obstruction, if I have the correction terms right."),
  proved(88, "u(10_11) <= 3"),
  proved(88, "u(10_47) <= 3"),
  proved(79, "g_4(10_139) >= 4", "Kawamura, by the slice-Bennequin inequality."),
  proved(68, "u(10_11) = 2", "I thought I had it, but I'd miscopied a crossing."),
  proved(45, "g_4(5_1 # 7_1*) <= 1", "Two band moves give a slice knot."),
  proved(37, "g_4(3_1 # 7_1*) <= 2", "The same trick, with four bands."),
  proved(29, "u(5_1 # 7_1*) >= 2", "Scharlemann again."),
  tentative(21, "u(10_47) >= 3", "A week of searching found no way to do it in two."),
  proved(12, "u(7_1 # 7_1*) <= 5", "Brittenham and Hermiller. Five, and not six!"),
  proved(9, "g_4(7_1 # 7_1*) = 0", "The sum of this knot and its mirror image is slice."),
  proved(2, "|u(7_1 # 7_1*) - u(5_1 # 7_1*)| <= 1", "So which is the first sum to fall short?"),
]

pub fn example_diary(today: Date) -> Diary {
  var diary = Diary()
  diary.set_signed("σ", true)
  for line in lines {
    mark = Mark { day: earlier(today, line.days_ago), status: line.status }
    _ = diary.log(line.text, line.note, mark) catch _ { panic("the example can be read") }
  }

  diary.mark(35, :retracted, earlier(today, 61))
  diary.mark(31, :proved, earlier(today, 53))
  diary
}

fn earlier(day: Date, count: Int) -> Date { day.plus_days(-count) else day }
