// The check on a page's font, which happens while the program is built.

part of tategaki

// Stops the build if a font whose failures are E can fail with a PageRefusal, which a caller would
// take for the page's own. It does nothing at run time.
inline fn check_font_at_build_time<E>() {
  // Naming the constant makes the build work it out, and that's what runs the check.
  _ = is_page_font<E>
}

const is_page_font<E>: Bool = check_page_font<E>()

fn check_page_font<E>() -> Bool fails Refused {
  if failures.includes<E, PageRefusal>() {
    fail Refused {
      message: "The font for `shape_page` can't fail with a `PageRefusal`, since that would look "
        + "like the page's own. Catch it in the font, and fail with a type of your own.",
    }
  }

  true
}
