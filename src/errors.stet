// Python's exceptions, and which handlers catch them. Whether a handler makes a lookup a check is
// a narrower question, which `names_lookup_error` in syntax.py answers.
import ./kinds { Kind, Kinds }
import ./project { Project, ScopeId }
import ./syntax { ExprId }

pub type Error =
  | defined(ScopeId)
  | unread(List<Text>)  // by its dotted name, which is one word for a builtin
  | unknown

pub type Catch = never_does | may | always_does

// The class that's raised or caught, as in `raise Taken()` and `except Taken`.
pub fn error_in(project: Project, kinds: Kinds, scope: ScopeId, expr: ExprId) -> Error {
  named = if project.source_of(scope).exprs[expr].form is :call(callee, _) { callee } else { expr }
  kind = kinds.of_expr(scope, named)
  if kind.class(project) is some(class) { return :defined(class) }
  if kind is :external(path) and path.last() is some(name) and is_class_name(name) {
    return :unread(if name is "IOError" | "EnvironmentError" { ["OSError"] } else { path })
  }

  :unknown
}

fn is_class_name(name: Str) -> Bool {
  name.get(0) is some('A'..='Z') and name != name.upper_ascii()
}

// Of what Python itself defines. Any other class that wasn't read is taken to be just an Exception.
table base_of(name: Str) -> Str? {
  "BaseException"                              => none
  "Exception" or "SystemExit" or "KeyboardInterrupt" or "GeneratorExit" or "CancelledError" => "BaseException"
  "KeyError" or "IndexError"                   => "LookupError"
  "ZeroDivisionError" or "OverflowError" or "FloatingPointError" => "ArithmeticError"
  "NotImplementedError" or "RecursionError"    => "RuntimeError"
  "UnicodeError" or "JSONDecodeError"          => "ValueError"
  "UnicodeDecodeError" or "UnicodeEncodeError" => "UnicodeError"
  "ModuleNotFoundError"                        => "ImportError"
  "ConnectionError" or "TimeoutError" or "PermissionError" or "InterruptedError" => "OSError"
  "FileExistsError" or "FileNotFoundError" or "IsADirectoryError" or "NotADirectoryError" => "OSError"
  "BlockingIOError" or "ChildProcessError" or "ProcessLookupError" => "OSError"
  "BrokenPipeError" or "ConnectionAbortedError" => "ConnectionError"
  "ConnectionRefusedError" or "ConnectionResetError" => "ConnectionError"
  else                                         => "Exception"
}

pub fn catch_of(project: Project, kinds: Kinds, handled: Error, raised: Error) -> Catch {
  if handled is :unknown { return :may }
  match raised {
    :unknown => if handled is :unread(["Exception" | "BaseException"]) {
      :always_does
    } else {
      :may
    }
    :unread(path) => if handled is :unread(named) {
      catch_by_name(named, path)
    } else {
      :never_does
    }
    :defined(class) => {
      lineage = kinds.lineage(class)
      if handled is :defined(base) {
        return if lineage.has(base) { :always_does } else { :never_does }
      }

      bases = lineage.flat_map(
        each => project.scope(each).bases.map(base => error_in(project, kinds, each, base))
      )
      surest(
        (bases.filter(base => base is not :defined(_)) + [Error.unread(["Exception"])]).map(
          base => catch_of(project, kinds, handled, base)
        )
      )
    }
  }
}

pub fn surest(catches: [Catch]) -> Catch { catches.max_by(each => Int(each)) else :never_does }

// Of two classes from one package that wasn't read, either may be the other's base.
fn catch_by_name(handled: [Text], raised: [Text]) -> Catch {
  var name = copy raised[raised.size - 1]
  while name != handled[handled.size - 1] {
    name = base_of(name) else {
      is_one_package = handled.size > 1 and raised.size > 1 and handled[0] == raised[0]
      return if is_one_package { :may } else { :never_does }
    }
  }

  :always_does
}
