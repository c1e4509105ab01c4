// Compares the replies to whole jobs with those of the model.
import server/scenarios
import ../main { send_until_closed, with_server, xs }
import ../model

fn expect_models_replies(printer: model.Printer, requests: [model.Request], text: Str) {
  replies = send_until_closed(model.script(printer, requests, text))
  (before, error) = replies.cut_text("\nERROR ")
  without_message = if error is some(rest) { "{before}\nERROR {rest.cut(' ').0}" } else { replies }
  expect without_message == model.replies(printer, requests, text)
}

type Requests = List<model.Request> where it.size <= 8
type Fragments = List<model.Fragment> where it.size <= 40

test "a whole job gets the model's replies" (
  printer: model.Printer,
  requests: Requests,
  fragments: Fragments,
) with scenarios {
  with_server(() => {
    // Repeating the text makes lines that wrap, and pages that fill up.
    text = fragments.map(fragment => model.spelling(fragment)).join("")
    expect_models_replies(printer, requests, "{text.repeat(5)}\n".repeat(4))
  })
}

type Preferences = List<model.Value> where it.size <= 6
type LineWidth = Int where 50 <= it <= 325

test "a job with FIT gets the model's replies" (
  printer: model.Printer,
  required: model.Value?,
  preferred: Preferences,
  width: LineWidth,
) with scenarios {
  with_server(() => {
    var requests = preferred.map(value => model.Request.preferred(value)) + [:fit]
    if required is some(value) { requests.push(:required(value)) }
    expect_models_replies(printer, requests, "Title\n{xs(width - 2)} y  \n".repeat(25))
  })
}

test "a heading near the page's width gets the model's replies, on either side of ten pages"
    with scenarios {
  fit: List<model.Request> = each([], [:fit])
  with_server(() => {
    for columns in 36..=62 {
      for line_count in [9 * 40, 9 * 40 + 1, 9 * 41, 9 * 41 + 1] {
        expect_models_replies(
          :office,
          fit + [:required(:booklet), :heading(columns), :pages(:single(1), :onward(9))],
          "a\n".repeat(line_count),
        )
      }
    }
  })
}

test "with FIT, every pair of choices gets the model's replies" with scenarios {
  (printer, width) = (each(model.Printer.all), each(88, 132, 214))
  with_server(() => {
    for a in model.Value.all {
      for b in model.Value.all {
        expect_models_replies(printer, [:preferred(a), :fit, :required(b)], "{xs(width)}\n")
        expect_models_replies(printer, [:fit, :preferred(a), :preferred(b)], "{xs(width)}\n")
      }
    }
  })
}

test "every pair of choices gets the model's replies" with scenarios {
  printer = each(model.Printer.all)
  with_server(() => {
    for a in model.Value.all {
      for b in model.Value.all {
        expect_models_replies(printer, [:required(a), :required(b)], "x\n")
        expect_models_replies(printer, [:preferred(a), :required(b)], "x\n")
        expect_models_replies(printer, [:preferred(a), :preferred(b)], "x\n")
      }
    }
  })
}
