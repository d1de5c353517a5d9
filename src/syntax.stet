// Python source, as a tree with only the distinctions that matter for finding stale checks.
// syntax.py answers the port with Python's own ast module.

pub port Parser {
  // Takes bytes, since a Python file names its own encoding. The source is never run.
  parse(source: [u8]) readonly -> Source fails Unparsable

  // Takes the lines of a Source.
  comments(lines: [Text]) readonly -> List<Comment> fails Unparsable
}

pub data Comment { line: Int, text: Text, is_alone: Bool }  // alone, if its line holds nothing else
pub data Unparsable { line: Int?, message: Text }

// The tree is kept in flat lists, since a deeply nested value can't cross from Python.
pub data Source {
  lines: List<Text>,
  scopes: List<Scope>,  // the module's first, and each other one after its parent
  exprs: List<Expr>,
  blocks: List<List<Statement>>,
}

pub type ExprId = Int   // a position in a Source's exprs
pub type BlockId = Int  // a position in a Source's blocks

pub type ScopeKind = module | class_body | function | coroutine

pub data Scope {
  kind: ScopeKind,
  name: Text,
  parent: Int?,
  parameters: List<Parameter>,
  decorators: List<ExprId>,
  bases: List<ExprId>,
  is_generator: Bool,
  bindings: List<Binding>,  // every way in which the scope gives a name or an attribute a value
  keyed_values: List<KeyedValue>,
  results: List<ExprId>,  // what its return statements give
  globals: List<Text>,
  nonlocals: List<Text>,
  mentions: List<Text>,  // every name that the scope's own code uses
  body: BlockId,
}

pub data Parameter { name: Text, is_positional: Bool }

// `of` is the variable before the dot, if this binds an attribute such as self.count. It's empty if
// there's more than a variable there.
pub data Binding { of: Text?, name: Text, to: Bound }

// What's put in a container under a string that's written out, unless it's a constant.
pub data KeyedValue { key: Text, value: ExprId }  // The key is as repr() writes it.

pub type Bound =
  | definition(Int)  // a function or a class, by its position in the scopes
  | imported(Import)
  | annotated(ExprId)
  | assigned(ExprId)
  | unknown

// `level` counts the dots of a relative import.
pub data Import { level: Int, path: List<Text> }

pub data Expr { line: Int, form: Form }

pub type Form =
  | constant(Text)  // as repr() writes it
  | variable(Text)
  | attribute(ExprId, Text)
  | item(ExprId, ExprId)
  | contains(ExprId, ExprId)  // the container and then the key, for both `in` and `not in`
  | call(ExprId, List<Argument>)
  | awaited(ExprId)
  | yielded(ExprId)
  | operation(Text, List<ExprId>)   // arithmetic, a comparison, `not`, a slice or an f-string
  | either(List<ExprId>)            // the operands of `and` or `or`
  | choice(ExprId, ExprId, ExprId)  // the condition, and the values if it's true and if it's false
  | sequence(List<ExprId>)          // a tuple
  | collection(List<ExprId>)        // a new list, set or dict
  | comprehension(List<Clause>, List<ExprId>)
  | named(ExprId, ExprId)  // target := value
  | function(Int)          // a lambda, by its position in the scopes

// The label is * or ** for an argument that's unpacked.
pub data Argument { label: Text?, value: ExprId }
pub data Clause { target: ExprId, items: ExprId, is_async: Bool, conditions: List<ExprId> }

pub type Statement =
  | evaluate(ExprId)
  | assign(List<ExprId>, ExprId)
  | update(ExprId, ExprId)  // target += value, with any operator
  | delete(ExprId)
  | branch(ExprId, BlockId, BlockId)
  | while_loop(ExprId, BlockId, BlockId)  // the last one is the else block
  | for_loop(Clause, BlockId, BlockId)
  | context(Context, BlockId)
  | attempt(Attempt)
  | returns(ExprId)
  | raises(List<ExprId>)  // the error and its cause, as far as they're given
  | breaks
  | continues

// The variables that a block's statements assign, at any depth.
pub fn Source.assigned_in(self, block: BlockId) -> List<Text> {
  @blocks[block].flat_map(statement => {
    (targets, inner): (List<ExprId>, List<BlockId>) = match statement {
      :assign(all, _) => (copy all, [])
      :update(target, _) => ([target], [])
      :branch(_, a, b) | :while_loop(_, a, b) => ([], [a, b])
      :for_loop(clause, a, b) => ([clause.target], [a, b])
      :context(context, body) => ([context.target].filter_map(each => each), [body])
      :attempt(each) =>
        ([], each.handlers.map(handler => handler.body) + [each.body, each.otherwise, each.cleanup])
      :evaluate(_) | :delete(_) | :returns(_) | :raises(_) | :breaks | :continues => ([], [])
    }

    targets.flat_map(target => @names_in(target)) + inner.flat_map(each => @assigned_in(each))
  })
}

pub fn Source.names_in(self, target: ExprId) -> List<Text> {
  match @exprs[target].form {
    :variable(name) => [name]
    :sequence(parts) => parts.flat_map(part => @names_in(part))
    else => []
  }
}

pub data Context { manager: ExprId, target: ExprId?, is_async: Bool }

pub data Attempt {
  body: BlockId,
  handlers: List<Handler>,
  names_lookup_error: Bool,  // whether a handler names KeyError or the like, as syntax.py explains
  otherwise: BlockId,
  cleanup: BlockId,
}

pub data Handler { errors: List<ExprId>, body: BlockId }  // A bare except names no errors.
