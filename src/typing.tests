// Whatever someone puts in a long form stays until they send it or press Cancel, and one press
// sends it.
import test_tabs { BrowserTab, css }
import server/scenarios { wait }
import /share/terms { CodeName, Kind }
import ./catalog { Details }
import ./comparisons
import ./main { play }
import ./test_accounts { sign_in_by_form, signed_in }
import ./test_lab { locked_lab, mark_as, new_lab, open_run, order }

with scenarios, test_tabs

table Form    | path: Str        | opened_by: [Str]          | fields: [Str]                 | sent_by: Str {
  order       | "/order"         | []                        | ["Title", "Notes (optional)"] | "Place order"
  description | "/comparisons/1" | ["Edit"]                  | ["Title", "Notes"]            | "Save"
  new_designs | "/catalog"       | ["Add designs"]           | ["Target antigen", "Notes"]   | "Add to catalog"
  design      | "/catalog"       | ["Actions for A", "Edit"] | ["Target antigen", "Notes"]   | "Save"
}

// Each picker's label, and what's picked in it.
fn Form.picks(self) -> List<(Text, Text)> {
  match self {
    :order => [("Designs to test", "C"), ("Designs to test", "B"), ("References", "R2")]
    :new_designs => [("Code names", "X2"), ("Code names", "X1")]
    :description | :design => []
  }
}

fn Form.open(self, tab: BrowserTab) {
  for button in @opened_by { tab.click(button) }
}

fn Form.filled_in(self) -> BrowserTab {
  manager = new_lab().manager
  _ = order(manager, "A against R1")
  tab = manager.open_tab(@path)
  @open(tab)
  for field in @fields { tab.type(field, "Typed in {field}") }
  for (picker, code) in @picks() { tab.type(picker, "{code},") }
  tab
}

fn Form.has_it_all(self, tab: BrowserTab) -> Bool {
  @fields.all(field => tab.value(field) == "Typed in {field}")
    and @picks().all(((_, code)) => tab.is_visible("Remove: {code}"))
}

fn Form.has_none_of_it(self, tab: BrowserTab) -> Bool {
  not tab.screen().contains("Typed in") and tab.count(css(".chip")) == 0
}

test "a form has all that was put in it after it's left by mistake" {
  set_time_limit(3m)
  play(() => {
    form = each(Form.all)
    tab = form.filled_in()
    match each("reload", "address", "escape") {
      "reload" => tab.reload()
      "address" => {
        tab.visit("/runs")
        tab.visit(form.path)
      }
      else => tab.press_in(form.fields[0], "escape")
    }

    form.open(tab)
    expect form.has_it_all(tab)
  })
}

test "a form starts afresh once it's canceled" {
  play(() => {
    form = each(Form.description, Form.new_designs, Form.design)
    tab = form.filled_in()
    tab.click("Cancel")
    form.open(tab)
    expect form.has_none_of_it(tab)
  })
}

test "a form that adds something starts afresh once it's sent" {
  play(() => {
    form = each(Form.order, Form.new_designs)
    tab = form.filled_in()
    tab.click(form.sent_by)
    tab.visit(form.path)
    form.open(tab)
    expect form.fields.all(field => tab.value(field) == "") and tab.count(css(".chip")) == 0
  })
}

test "an order whose reply was lost isn't offered again after a reload" {
  play(() => {
    tab = Form.order.filled_in()
    tab.set_network(:lost_reply(100))
    tab.click("Place order")
    tab.set_network(:ok)
    tab.reload()
    wait(45s)
    expect signed_in("admin").send(Server.comparisons.mine()).size == 2
    expect Form.order.has_none_of_it(tab)
  })
}

test "signing out takes an unsent order off the device" {
  play(() => {
    tab = Form.order.filled_in()
    tab.click("Sign out")
    sign_in_by_form(tab, "admin", "a-password")
    tab.click("Order a comparison")
    expect Form.order.has_none_of_it(tab)
  })
}

test "an unsent order doesn't take the place of one that's started from another" {
  play(() => {
    tab = Form.order.filled_in()
    tab.visit("/order?like=1")
    expect tab.texts(css(".chip .code")) == ["A", "R1"] and tab.value("Title") == "Binding"
    tab.click("Continue here")
    expect Form.order.has_it_all(tab)
  })
}

test "changes to an order that was started from another are kept, and are what's ordered" {
  play(() => {
    ann = new_lab().ann
    tab = ann.open_tab("/order?like={order(ann, "A B against R1")}")
    tab.click("Remove: A")
    tab.type("Designs to test", "C,")
    tab.reload()
    tab.click("Place order")
    expect ann.send(Server.comparisons.mine()).map(it => it.candidates.join(" ")) == ["B C", "A B"]
  })
}

// This form has only boxes to tick, so it doesn't fit the table above.
test "a remake's form keeps what's ticked until it's sent" {
  play(() => {
    lab = locked_lab()
    mark_as(lab.manager, [4])
    tab = lab.ann.open_tab("/comparisons/1/remake")
    tab.click("B")
    if each(false, true) {
      tab.reload()
    } else {
      tab.visit("/runs")
      tab.visit("/comparisons/1/remake")
    }

    expect ["A", "B", "C"].map(code => tab.is_checked(code)) == [true, false, true]
    tab.click("Order remake")
    tab.visit("/comparisons/1/remake")
    expect ["A", "B", "C"].map(code => tab.is_checked(code)) == [false, true, false]
  })
}

// ## One press sends a form

// A person holds the button down for a moment, and misses it if it moves meanwhile.
fn press_slowly(tab: BrowserTab, button: Str) {
  tab.hover(button)
  tab.pointer_down()
  wait(500ms)
  tab.pointer_up()
  wait(10s)
}

test "one press sends a form with the name that's left in any of its pickers, in any window" {
  set_time_limit(3m)
  play(() => {
    (form, picker, kind) = each(
      (Form.order, "Designs to test", Kind.candidate),
      (Form.order, "References", Kind.reference),
      (Form.new_designs, "Code names", Kind.candidate),
    )

    // These chips take a line each, and ordering them gives the forecast a rack to draw.
    (first, last) = (CodeName("W".repeat(40)), CodeName("M".repeat(40)))
    tab = form.filled_in()
    manager = signed_in("admin")
    if form is :order {
      manager.send(Server.catalog.add([first, last], Details { kind }))
    }

    _ = open_run(manager, 6, day: 10)
    tab.resize(each(1280, 390), 1200)
    wait(10s)
    tab.type(picker, "{first},")
    tab.type(picker, last)
    press_slowly(tab, form.sent_by)

    if form is :order {
      mine = manager.send(Server.comparisons.mine())
      expect mine.size == 2 and (mine[0].candidates + mine[0].references).has(last)
    } else {
      expect manager.send(Server.catalog.list()).any(it => it.code == last)
    }
  })
}

test "one press sends an order or a remake, whatever becomes of its forecast" {
  play(() => {
    lab = locked_lab()
    mark_as(lab.manager, [4])
    _ = open_run(lab.manager, 8, day: 20)
    (path, dropped, button) = each(
      ("/order?like=1", "Remove: B", "Place order"),
      ("/comparisons/1/remake", "B", "Order remake"),
    )
    tab = lab.ann.open_tab(path)
    tab.set_network(
      each(:late_reply(300ms), :late_reply(1500ms), :lost_reply(1000)),
      only: "order_form/forecast",
    )
    tab.click(dropped)
    press_slowly(tab, button)
    expect lab.ann.send(Server.comparisons.mine()).map(it => it.candidates.join(" "))
      == ["A C", "A B C"]
  })
}
