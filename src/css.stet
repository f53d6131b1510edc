// Reads the declarations in a style attribute or a whole style sheet.
import html/css_syntax

const declaration_ends = ascii_set(";\{}")
const spaces = ascii_set(" \t\n\r\u{c}")

// Both are in lower case.
pub data Declaration { name: Text, value: Text }

pub fn declarations(css: Str) -> List<Declaration> { split_declarations(plain(css)) }

// Returns the declarations of each top-level rule that lists one of these selectors.
pub fn declarations_for(sheet: Str, selectors: [Text]) -> List<Declaration> {
  text = plain(sheet)
  var rest: Str = text, found = List<Declaration>()
  while css_syntax.cut_outside(rest, "\{") is (before, some(block)) {
    (body, after) = css_syntax.cut_outside(block, "}")
    listed = before.cut_last(';').1 else before
    if listed.split(',').any(selector => selectors.has(selector.trim())) {
      found.append(split_declarations(body))
    }

    rest = after else ""
  }

  found
}

fn split_declarations(plain_css: Str) -> List<Declaration> {
  plain_css.split_in(declaration_ends).filter_map(declaration => {
    (name, some(rest)) = declaration.cut(':') else return none
    Declaration { name: name.trim(), value: rest.cut('!').0.trim() }
  })
}

// Returns the values that are given to a property, last first.
pub fn values_in(style: [Declaration], property: Str) -> List<Text> {
  style.filter(given => given.name == property).map(given => given.value).reversed()
}

// Returns CSS in lower case, without its comments, or any address that seems to begin one. The
// library's strip_comments won't do, since it takes the /* in url(a/*.png) for a comment.
pub fn plain(css: Str) -> Text {
  lowered = css.lower_ascii()
  var rest = lowered.bytes, kept = List<u8>()
  while not rest.is_empty() {
    if rest.strip_prefix("/*") is some(comment) {
      rest = comment.cut_bytes("*/").1 else []
    } else if rest.strip_prefix("url(") is some(address) and not is_quoted(address) {
      kept.extend("url(")
      size = unquoted_size(address)
      if not address[..size].contains("/*") { kept.extend(address[..size]) }
      rest = address[size..]
    } else {
      // A name is taken whole, so that my-url( isn't an address.
      size = max(css_syntax.name_size(rest), css_syntax.skip_token(rest, 0))
      kept.extend(rest[..size])
      rest = rest[size..]
    }
  }

  kept.into_text() else panic("it's only cut at ASCII punctuation")
}

fn is_quoted(address: [u8]) -> Bool { address.get(address.skip(0, spaces)) is some('"' | '\'') }

// An address runs to the first bracket that isn't escaped, even past a quote.
fn unquoted_size(address: [u8]) -> Size {
  var at = 0
  while address.get(at) is some(next) {
    if next == ')' { return at }
    at += if next == '\\' { 2 } else { 1 }
  }

  address.size
}
