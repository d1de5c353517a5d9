import server/scenarios
import ./main { expect_output }
import ./outlines { put_in }
import ./samples { is_reported, mismatch }

// Ways to leave if any of ITEMS matches, which is TEST.
table Hunt | code: Str {
  raises   | "for ITEMS:\n if TEST: raise Taken()"
  returns  | "for ITEMS:\n if TEST: return"
  asserts  | "for ITEMS: assert not TEST"
  aborts   | "for ITEMS:\n if TEST: abort(409)"
  skips    | "for ITEMS:\n if user.gone: continue\n if TEST: return"
  inverts  | "for ITEMS:\n if not TEST: continue\n raise Taken()"
  nests    | "for ITEMS:\n if TEST:\n  if strict(): return"
  keeps    | "for ITEMS:\n is_same = TEST\n if is_same: return"
  flags    | "taken = False\nfor ITEMS:\n if TEST: taken = True\nif taken: return"
  stops    | "taken = False\nfor ITEMS:\n if TEST:\n  taken = True\n  break\nif taken: return"
  finds    | "found = None\nfor ITEMS:\n if TEST: found = user\nif found is not None: return"
  folds    | "taken = False\nfor ITEMS: taken = taken or TEST\nif taken: return"
  ends     | "for ITEMS:\n if TEST: break\nelse: return"
  refuses  | "def vet(user):\n if TEST: raise Taken()\nfor ITEMS: vet(user)"
  answers  | "def is_taken():\n for ITEMS:\n  if TEST: return True\n return False\nif is_taken(): return"
}

// Whether register is reported, if it has these lines before and after its pause.
fn is_register_reported(first: Str, second: Str, rest: Str = "") -> Bool {
  outline = """
    users, admins = dict(), dict()
    def is_named(user, name):
     if user.name == name: return True
     return False
    async def register(name):
     FIRST
     await save(name)
     SECOND
     users[name] = User(name)
     announce()
    {rest}
    """

  is_reported(put_in(put_in(outline, "FIRST", first), "SECOND", second))
}

test "a search loop checks its container just as any() does, the first time or again" {
  (items, question) = each(
    ("user in users", "user.name == name"),
    ("user in list(users.values())", "is_named(user, name)"),
    ("key, user in users.items()", "matches(user, name)"),
  )

  by_loop = each(Hunt.all).code.replace("ITEMS", items).replace("TEST", question)
  by_any = "if any({question} for {items}): return"
  expect is_register_reported(by_loop, "pass")
  expect is_register_reported(by_any, by_loop.replace("users", "admins"))
  expect not is_register_reported(by_any, by_loop, "def rename(user): user.name = 1")
  expect not is_register_reported(by_loop, by_loop)
}

test "other loops aren't checks, the first time or again" {
  other = each(
    "for user in users: notify(user)",
    "for user in users:\n if user.name == name: notify(user)",
    "for user in users:\n if user.gone: continue\n notify(user)",
    "for user in users:\n if stopped(): break",
    "for user in users:\n if user.gone: continue\n notify(user)\n if stopped(): return",
    "for user in users:\n for _ in times():\n  if user.gone: break",
    "for user in users:\n try: assert user.name\n except AssertionError: pass",
    "for user in users:\n match user.name:\n  case 1: pass\n  case _: pass",
    "def greet(user):\n notify(user)\n assert user.name\nfor user in users: greet(user)",
    "count = 0\nfor user in users:\n if user.gone: count += 1\nif count: return",
    "seen = False\nfor user in users:\n if user.gone: seen = True\nprint(seen)",
  )

  expect not is_register_reported(other, "pass")
  expect is_register_reported("if name in users.values(): return", other)
}

test "a search loop's story starts at its for, whichever way the search comes out" {
  expect mismatch("""
    class Depot:
        async def open(self, key):
            for link in self.links:  # R
                if link.key == key: break
            else:
                self.links.append(await dial(key))  # P W A
        async def retire(self, key):
            for van in self.vans:  # R
                if van.key == key:
                    await van.park()  # P
                    return self.vans.pop()  # W A
        async def enroll(self, name):
            for team in self.teams:  # R
                for member in team.members:
                    if member.name == name: return
            self.teams.append(await form(name))  # P W A
    """)
    == none
}

test "a search may test what its last round read" {
  expect not is_reported("""
    async def scan(shelf):
     if shelf.size:
      await sleep()
      last = 0
      for box in shelf.boxes:
       if box.size == last: break
       last = shelf.size
    """)
}

test "a search loop checks its container" with scenarios {
  code = """
    users = []
    teams = []
    async def register(name):
        for user in users:
            if user.name == name:
                raise ValueError("taken")
        await save(name)
        users.append(User(name))
    async def found(name):
        for team in teams:
            if team.name == name:
                return
        await save(name)
        for team in teams:
            if team.name == name:
                return
        teams.append(Team(name))
    """

  stdout = """
    app.py:4: users may be stale by line 8

      Task A: register                    | Task B: register, a second run
      ------------------------------------+-------------------------------
      1. checks users (line 4)            |
           for user in users:             |
      2. pauses (line 7)                  |
           await save(name)               |
                                          | 3. writes users (line 8)
                                          |      users.append(User(name))
      4. writes, trusting step 1 (line 8) |
           users.append(User(name))       |

    1 stale check in 1 file.

    """

  expect_output(code, 1, stdout)
}
