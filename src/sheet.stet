// Writes the table as CSV. Its cells are only numbers, so none needs quotes.
import big { Integer }
import decimal
import ./crossing { Frame }
import ./fraction { Fraction }
import ./scene { Beam }
import ./table_rows { Worsts }

const heading = "at_m,sagging_Nm,sagging_after_m,hogging_Nm,hogging_after_m,"
  + "pos_shear_N,pos_shear_after_m,neg_shear_N,neg_shear_after_m,"
  + "push_N,push_after_m,pull_N,pull_after_m"

// Sizes come in µN·mm and µN, and this many make a thousandth of a N·m or a N.
const moment_thousandth = 1_000_000
const force_thousandth = 1000

pub fn csv(beam: Beam, frames: [Frame]) -> Text {
  var text = "{heading}\n"
  for row in table_rows.rows(beam, frames) {
    bending = cells(frames, row.bending, moment_thousandth)
    shear = cells(frames, row.shear, force_thousandth)
    support = row.support.map(worsts => cells(frames, worsts, force_thousandth)) else ",,,"
    text.add("{decimal.text(row.at, 3)},{bending},{shear},{support}\n")
  }

  text
}

// Returns four cells: the size of each worst, and how far the leader had walked.
fn cells(frames: [Frame], worsts: Worsts, thousandth: Int) -> Text {
  [worsts.positive, worsts.negative]
    .map(side => {
      worst = side else return Text("0.000,")
      "{three_decimals(worst.size, thousandth)},{decimal.text(frames[worst.index].lead, 3)}"
    })
    .join(",")
}

fn three_decimals(size: Fraction, thousandth: Int) -> Text {
  require size.sign() >= 0

  digits = rounded(size, thousandth).decimal().pad_start(4, '0')
  "{digits[..digits.size - 3]}.{digits[digits.size - 3..]}"
}

// Returns the nearest whole number of `unit`, with halves up.
fn rounded(size: Fraction, unit: Int) -> Integer {
  require size.sign() >= 0 and unit > 0
  spec step = size.denominator.value() * unit
  claim (2 * result.value() - 1) * step <= 2 * size.numerator.value()
  claim 2 * size.numerator.value() < (2 * result.value() + 1) * step

  size.numerator.div_rounded(size.denominator.mul_int(unit), :half_up)
    else panic("a unit isn't zero")
}
