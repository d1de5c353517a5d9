import server/scenarios
import ./main { expect_output }
import ./samples { is_reported }

table Inquiry    | code: Str                                | is_of_value: Bool {
  compares       | "if stock[sku] <= 0: return"             | true
  is_true        | "if not stock[sku]: return"              | true
  is_set         | "if stock[sku] is None: return"          | true
  keeps          | "left = stock[sku]; assert left > 0"     | true
  gets           | "if stock.get(sku, 0) <= 0: return"      | true
  gets_truth     | "if not stock.get(sku): return"          | true
  gets_flag      | "if stock.get(sku) is SOLD_OUT: return"  | true
  asks_helper    | "if not has_some(sku): return"           | true
  asks_both      | "assert sku in stock and stock[sku] > 0" | true
  gets_both      | "n = stock.get(sku); assert n is not None and n > 0" | true
  sums           | "if sum(stock.values()) <= 0: return"    | true
  asks           | "if sku not in stock: return"            | false
  asks_keys      | "if sku not in stock.keys(): return"     | false
  gets_none      | "if stock.get(sku) is None: return"      | false
  asks_by_helper | "if not is_listed(sku): return"          | false
}

// Whether sell is reported, if KeyError is caught around the part that's named.
fn is_sale_reported(check: Str, sale: Str, caught: Str) -> Bool {
  tried = "try:\n  CODE\n except KeyError: return 404"
  body = match caught {
    "all" => tried.replace("CODE", "{check}\n  await charge()\n  {sale}")
    "sale" => "{check}\n await charge()\n {tried.replace("CODE", sale)}"
    else => "{check}\n await charge()\n {sale}"
  }

  call = if caught == "caller" {
    tried.replace("CODE", "await _sell(sku)")
  } else {
    "await _sell(sku)"
  }

  is_reported("""
    stock = dict()
    def has_some(sku): return stock[sku] > 0
    def is_listed(sku): return sku in stock
    def _take(sku): stock[sku] -= 1
    async def _sell(sku):
     {body}
    async def handle(sku):
     {call}
    """)
}

fn each_update() -> Text {
  each(
    "stock[sku] -= 1",
    "stock[sku] //= 2",
    "_take(sku)",
    "stock[sku] = lower(stock[sku])",
    "now = stock[sku]; stock[sku] = now - 1",
    "now = stock[sku]; stock[sku] = now - 1; assert now",
  )
}

test "an update whose KeyError is caught checks again that the item's there, but not its value" {
  (inquiry, update) = (each(Inquiry.all), each_update())
  expect is_sale_reported(inquiry.code, update, each("all", "sale", "caller"))
    == inquiry.is_of_value
}

test "testing the value before an update checks it again, whatever is caught" {
  again = each(
    "assert stock[sku] > 0; stock[sku] -= 1",
    "now = stock[sku]; assert now; stock[sku] = now - 1",
  )
  expect not is_sale_reported(
    Inquiry.compares.code,
    again,
    each("all", "sale", "caller", "nothing"),
  )
}

fn makes_lookup_a_check(handler: Str) -> Bool {
  is_reported("""
    cache = dict()
    async def get(key):
     try: return cache[key]
     {handler}: cache[key] = await load(key)
    """)
}

test makes_lookup_a_check {
  "except KeyError"            => true
  "except IndexError"          => true
  "except LookupError"         => true
  "except (OSError, KeyError)" => true
  "except OSError"             => false
  "except Exception"           => false
  "except"                     => false
}

test "catching KeyError doesn't hide a sale" with scenarios {
  code = """
    stock = \{}
    views = \{}
    async def sell(sku):
        try:
            if stock[sku] > 0:
                await charge()
                stock[sku] -= 1
        except KeyError:
            return 404
    async def count_view(sku):
        if sku in views:
            await render(sku)
            try:
                views[sku] += 1
            except KeyError:
                pass
    def forget(sku):
        del views[sku]
    """

  stdout = """
    app.py:5: stock[sku] may be stale by line 7

      Task A: sell                        | Task B: sell, a second run
      ------------------------------------+------------------------------
      1. checks stock[sku] (line 5)       |
           if stock[sku] > 0:             |
      2. pauses (line 6)                  |
           await charge()                 |
                                          | 3. writes stock[sku] (line 7)
                                          |      stock[sku] -= 1
      4. writes, trusting step 1 (line 7) |
           stock[sku] -= 1                |

    1 stale check in 1 file.

    """

  expect_output(code, 1, stdout)
}
