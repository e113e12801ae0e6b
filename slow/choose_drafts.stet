// Prints site/src/rules/drafts.txt, in about 25 minutes on four cores. Each line has a chart's
// number, the first attempt at it that passes vetting, and the bill of the surveyor's railway.
import parallel
import ../site/src/rules/drafting { Number, last_number }
import ../site/src/vetting/vetting

fn line_for(number: Number) -> Text {
  var attempt = 0
  loop {
    his_bill = vetting.vet(number, attempt) catch _ {
      attempt += 1
      continue
    }

    return "{number} {attempt} {his_bill}"
  }
}

fn main() {
  Console.print(parallel.filled_by(last_number, i => line_for(i + 1)).join("\n"))
}
