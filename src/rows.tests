import io
import system { FakeDisk }
import unicode
import ./approvals
import ./forms
import ./word_list

with Fs, Disk, FileInfo, FileControl = FakeDisk.new()

// `places` has a * wherever a character could get into a part, a form or a base word.
table Input | places: Str {
  list      | "*a+b, a*b+c, a*+b, a+*+b, a+b*, a*b\ta*+b, *"
  links     | "*a\tb, a*b\tc, a*\tb, a\t*b, a\tb*, *\tb, a\t*, *\t*"
  approved  | "*ab\t[*a b], a*b\t[a* b], ab\t[a *b], a*bc\t[a*b c], *\t*"
}

fn load(input: Input, contents: Str) {
  match input {
    :list => _ = word_list.parse(contents)
    :links => _ = forms.parse(contents, [])
    :approved => {
      io.save("approved.tsv", contents)
      _ = approvals.open("approved.tsv")
    }
  }
}

// Both ends of each range that Unicode gives as a control, a format character, a space or one that
// isn't drawn, and two symbols that are blank. ASCII's white space sets cells and lines apart.
fn invisible_codes() -> List<Int> {
  ranges = ["Cc", "Cf", "Zs", "Zl", "Zp"].map(name => unicode.category_ranges(name))
    + [unicode.property_ranges("Default_Ignorable_Code_Point")]
  ends = ranges.flat_map(found => found else panic("Unicode has no such set"))
  ends.filter(code => code != 0x20) + [0x2800, 0x1d159]
}

test "any invisible character, anywhere in any file, makes a bad line that gives its code" {
  input = each(Input.all)
  for code in invisible_codes() {
    char = Char.of(u32(code)) else panic("not a character")
    for place in input.places.split_text(", ") {
      load(input, "\n{place.replace("*", "{char}")}\n") catch BadLine(bad) {
        expect bad.number == 2 and bad.reason.ends_with(" U+{code.hex(4).upper_ascii()}")
        continue
      }

      panic("{code.hex(4)} was accepted in {place}")
    }
  }
}

test "letters, accents and signs of any script are fine in any file" {
  part = each("þó", "o\u{301}", "図書館", "كتاب", "e-mail", "d’or", "¬®")
  load(:list, "a+{part}")
  load(:links, "{part}\t{part} {part}")
  load(:approved, "a{part}\t[a {part}]")
}
