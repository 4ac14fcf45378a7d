// Frames of WebView and Play services, whose short names may be the same as the app's.

import ../retrace { Report }
import ./helpers/bank {
  call_of_outline, either, fatal, npe, outline, plain_key, post, restored_post, undo,
}
import ./helpers/uploads { body_of, capture, hang, logged, plain }

const web = "\tat a.b(chromium-TrichromeWebViewGoogle.aab-stable-1:4)"
const play = "\tat a.b(:com.google.android.gms@201817:4)"

const main_thread: List<Text> = ["----- pid 4242 at noon", `"main" tid=1`]

test "another vendor's frame stays as it is, and doesn't count beside the app's" {
  theirs = each(web, play)

  uploaded = plain([npe, theirs, post])
  expect uploaded.key == plain_key and body_of(uploaded) == [npe, theirs, restored_post]

  captured = capture(logged([fatal, npe, theirs, post]))
  expect captured.key == plain_key
  expect body_of(captured) == logged([fatal, npe, theirs, restored_post])

  hung = hang(main_thread + [theirs, post])
  expect hung.key == "5c78a0cd9ae972e97b7696b15acc386e"
  expect body_of(hung) == main_thread + [theirs, restored_post]
}

// It counts as "a.b" here.
expect plain([npe, each(web, play)]).key == "6a4a966894ad9e92f287fa88995fd4a3"

test "any other location is the app's, even that of a library that's built into it" {
  location = each(
    ":1",
    "com.google.android.gms:play-services-base@@18.0.1:1",
    "chromium:1",
    "Chromium-x:1",
    " chromium-x:1",
    ":com.google.android.gm:1",
  )
  report = plain([npe, "\tat a.a({location})"])
  expect report.key == plain_key and body_of(report) == [npe, restored_post]
}

type Format = uploaded | captured | hung

fn report_in(format: Format, stack: [Text]) -> Report {
  match format {
    :uploaded => plain(stack)
    :captured => capture(logged([fatal]) + logged(stack))
    :hung => hang(main_thread + stack)
  }
}

const frames: List<Text> = [post, undo, either, outline, call_of_outline, "\tat a.unlisted(:1)"]

type Pick = Int where 0 <= it < 6

table Vendor    | location: Str {
  web_view      | "chromium-"
  play_services | ":com.google.android.gms"
}

test "a vendor's frame reads like one of an unmapped class" (
  drawn: List<(Pick, Vendor?)>,
  format: Format,
) {
  var theirs: List<Text> = [post], unmapped: List<Text> = [post]
  for (pick, vendor) in drawn {
    line = frames[pick].replace("(", "({vendor?.location else ""}")
    theirs.push(line)
    unmapped.push(if vendor is none { line } else { line.replace("at ", "at unmapped.") })
  }

  (report, expected) = (report_in(format, theirs), report_in(format, unmapped))
  expect report.text == expected.text.replace("unmapped.", "") and report.key == expected.key
}
