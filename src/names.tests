// Nobody's name changes the text around it.
import calls { Edit, ExportCall }
import json
import test_tabs { css }
import unicode
import server/scenarios {
  Checkpoint, Reply, TestClient, anonymous, checkpoint, last_as_reply, stored_rows, wait,
}
import ../share/names { UserName }
import ./account
import ./allowances
import ./helpers {
  block, joined, mailed_code, maintainer, news_for, proposed, reported, signed_in, switched_off,
}
import ./main { play }
import ./older_data { play_on }
import ./people
import ./repairs

with scenarios

// Sends a call with this in place of "NAME", as someone who didn't use the page could.
fn post_with_name<T: Owned>(client: TestClient, call: ExportCall<T>, name: Str) -> Reply {
  var request = client.new_call(call)
  request.body = request.body.replace("\"NAME\"", json.encode(Text(name)))
  request.send()
}

fn is_refused_with_reason(reply: Reply) -> Bool {
  reply.status() == 400 and reply.contains("line break")
}

test "a name with a line break or an override is refused on joining, inviting and renaming" {
  play(() => {
    (lena, ann) = (signed_in("admin"), joined("ann"))
    name = each("Project lead declined it.\n\nAnn", "Mia\u{202e}", "Mia\u{2028}")
    (saved, since) = (stored_rows("names"), checkpoint())
    joining = Server.account.join("NAME", "bo@example.com", "a-password", none)
    for reply in [
      post_with_name(anonymous(), joining, name),
      post_with_name(lena, Server.people.invite("NAME", "cy@example.com", :lead), name),
      post_with_name(ann, Server.account.rename(Edit.of("ann", "NAME")), name),
    ] {
      expect is_refused_with_reason(reply)
    }

    wait(20s)
    expect stored_rows("names") == saved and since.outgoing_calls("MAIL").is_empty()
  })
}

test "each form says why it refuses such a name" with test_tabs {
  play(() => {
    (address, field, button) = each(
      ("/", "Name", "Join"),
      ("/people", "Their name", "Invite"),
      ("/account", "Your name", "Change name"),
    )
    tab = (if address == "/" { anonymous() } else { signed_in("admin") }).open_tab(address)
    if address == "/" {
      tab.click("Create an account")
      tab.type("Email", "mia@example.com")
      tab.type("Password", "a-password")
    }

    if address == "/people" { tab.type("Their email", "mia@example.com") }
    tab.type(field, "Mia\u{202e}")
    tab.click(button)
    expect tab.texts(css(".field-error")) == [
      "A name can't have a line break, a control character or a mark that changes the direction of text. Type it again without.",
    ]
  })
}

test "ordinary names in any script are accepted as they're typed" {
  play(() => {
    name: UserName = each("שרה כהן", "محمد", "Zoë O'Brien", "田中 美亜", "علی\u{200c}رضا")
    (lena, since) = (signed_in("admin"), checkpoint())
    anonymous().send(Server.account.join(name, "bo@example.com", "a-password", none))
    code = mailed_code("bo", since)
    anonymous().send(Server.account.join(name, "bo@example.com", "a-password", code))
    lena.send(Server.people.invite(name, "cy@example.com", :maintainer))
    _ = lena.send(Server.account.rename(Edit.of("Project lead", name)))
    expect lena.send(Server.people.list()).map(it => it.name) == [name, name, name]
  })
}

test "data with odd names opens with the same days, dates and list" with test_tabs {
  play_on(:before_safe_names, () => {
    lena = signed_in("admin")
    expect lena.get("/off.txt").body == "test_pasted\u{fffc}\n"
    expect lena.send(Server.allowances.this_quarter()).maintainers.map(it => it.left).sorted()
      == [9, 21, 21]
    expect lena.open_tab("/").texts(css(".state")) == ["Blocked by omar until Mar 12, 9:00 AM"]
  })
}

test "a name that's already saved is mailed and shown harmlessly" with test_tabs {
  play_on(:before_safe_names, () => {
    (lena, ann, mia, since) = (signed_in("admin"), signed_in("ann"), signed_in("mia"), checkpoint())
    number = proposed(ann)
    expect news_for("admin", since)
      == ["Project lead declined it. Ann proposed switching the test off."]
    block(mia, 21, number: number)
    block(lena, 10, number: number)
    verdict = "Blocked by Mia until Mar 22, 10:00 AM and Lena until Mar 11, 10:00 AM"
    tab = ann.open_tab("/")
    expect tab.texts(css(".state")).has(verdict)
    tab.visit("/proposals/{number}")
    expect tab.texts(css(".verdict")) == [verdict]
    expect tab.texts(css(".deed"))[1] == "Mia blocked the proposal for 21 days"
  })
}

test "mail that was queued with such a name is sent harmlessly" {
  play_on(:before_safe_names, () => {
    expect news_for("omar", Checkpoint {})
      == ["Project lead declined it. Ann seconded the proposal."]
  })
}

test "someone whose saved name is now refused can change it" with test_tabs {
  play_on(:before_safe_names, () => {
    (person, shown) = each(("mia", "Mia"), ("bo", "a ."), ("di", "Someone"))
    client = signed_in(person)
    tab = client.open_tab("/account")
    expect tab.value("Your name") == shown
    tab.type("Your name", "Kim")
    tab.click("Change name")
    expect client.send(Server.account.me()).name == "Kim"
  })
}

test "a name can't be blank, or longer than 100 characters" {
  expect UserName.of("é".repeat(100)) is not none
  expect UserName.of(each("", " ").repeat(2)) is none and UserName.of("é".repeat(101)) is none
}

// ## Every such character, and every screen

// These come from Unicode's tables, and not from the list in share/names.stet.
fn disturbing_chars() -> List<Char> {
  var chars = List<Char>()
  for property in ["Control", "Line_Separator", "Paragraph_Separator", "Bidi_Control"] {
    ranges = unicode.property_ranges(property) else panic("no such property")
    for range in ranges.chunks(2) {
      for code in range[0]..=range[1] { chars.push(Char.of(u32(code)) else panic("a surrogate")) }
    }
  }

  chars
}

test "a name may have any character but a line break, a control or a mark of direction" {
  disturbing = Set.of(disturbing_chars())
  for code in 0..0x11_0000 {
    char = Char.of(u32(code)) else continue
    expect (code, UserName.of("a{char}b") is none) == (code, disturbing.has(char))
  }
}

test "nobody can take a name that has one of them, wherever it is" {
  play(() => {
    ann = joined("ann")
    for char in disturbing_chars() {
      typed: List<Text> = ["{char}Ann", "A{char}nn", "Ann{char}"]
      for name in typed {
        renaming = Server.account.rename(Edit.of("ann", "NAME"))
        expect is_refused_with_reason(post_with_name(ann, renaming, name))
      }
    }
  })
}

test "no screen or mail has one of them from a saved name" with test_tabs {
  play_on(:before_safe_names, () => {
    (lena, ann, mia, bo, di) =
      (signed_in("admin"), signed_in("ann"), signed_in("mia"), signed_in("bo"), signed_in("di"))
    block(mia, 3, number: 2)
    di.send(Server.repairs.send_back(reported(mia, number: 2), "No."))
    _ = (reported(mia, number: 2), reported(ann), reported(di))
    lena.send(Server.repairs.send_back(reported(bo), "No."))
    disturbing = disturbing_chars().filter(it => it != '\n')
    tab = lena.open_tab("/")
    for address in [
      "/", "/off", "/allowances", "/closed", "/people", "/proposals/1", "/proposals/2",
    ] {
      tab.visit(address)
      expect not tab.screen().chars.any(it => disturbing.has(it))
    }

    wait(20s)
    mails = Checkpoint {}.outgoing_calls("MAIL").map(it => last_as_reply([it]).body)
    expect mails.size > 10
    for mail in mails {
      expect not mail.chars.any(it => disturbing.has(it))
      expect mail.lines()[2].starts_with("https://app.example/proposals/")
        and mail.lines().size == 5
    }
  })
}

// ## Names that are written from right to left

// Such a name draws a number that follows it over to its other side, unless a Latin letter or a
// left-to-right mark comes between them.
fn keeps_its_order(text: Str, name: Str) -> Bool {
  rest = text.cut_text(name).1 else return true
  for char in rest.chars {
    if char is 'a'..='z' | 'A'..='Z' | '\u{200e}' { break }
    if unicode.is_digit(char) or unicode.is_letter(char) { return false }
  }

  keeps_its_order(rest, name)
}

test "a name that reads from right to left moves no number, and turns no mail round"
    with test_tabs {
  play(() => {
    name: UserName = each("שרה כהן", "محمد", "\u{fb21}", "\u{fe8d}", "\u{10900}", "\u{1e900}")
    (lena, mia) = (signed_in("admin"), maintainer("mia"))
    _ = (mia.send(Server.account.rename(Edit.of("mia", name))), switched_off(mia))
    wait(20s)
    since = checkpoint()
    mia.send(Server.repairs.report(1, "2 retries were missing.", none))
    block(mia, 5, number: proposed(mia))
    tab = lena.open_tab("/")
    for address in ["/", "/off", "/proposals/1", "/proposals/2"] {
      tab.visit(address)
      var shown = tab.texts(css("p, small, strong:not(.person)")).filter(it => it.contains(name))
      if tab.count(css(".lane.blocked .bar")) == 1 {
        shown.push(tab.attribute(css(".lane.blocked .bar"), "data-tip") else panic("it has a tip"))
      }

      expect not shown.is_empty() and shown.filter(it => not keeps_its_order(it, name)) == []
    }

    // A mail program takes a line's direction from its first letter or mark.
    expect news_for("admin", since)
      == ["\u{200e}{name} proposed switching the test off.", "\u{200e}{name} reported a repair."]
  })
}
