"""The Python side of syntax.stet. It turns ast's tree into that module's smaller one."""
import ast
import io
import sys
import tokenize
import warnings

from stet import (
    Argument, Attempt, Binding, Bound, Clause, Comment, Context, Expr, Form, Handler, Import,
    KeyedValue, Parameter, Scope, ScopeKind, Source, Statement, Unparsable,
)

# The source's own warnings, such as one for a bad escape, are no business of ours.
warnings.simplefilter("ignore")

# The default isn't enough to convert a long chain of elifs.
sys.setrecursionlimit(6000)


def parse(source):
    try:
        tree = ast.parse(source)
        result = Source(decoded_lines(source), [], [], [])
        Converter(result, ScopeKind.module, "", None).finish(tree.body)
        return result
    except SyntaxError as error:
        raise Unparsable(error.lineno or None, printable(error.msg))
    except ValueError as error:
        raise Unparsable(None, printable(str(error)))
    except (RecursionError, MemoryError):
        raise Unparsable(None, "the code is nested too deeply")


def comments(lines):
    # Indentation is dropped, since tokenize refuses some that the parser takes.
    unindented = (line.lstrip(" \t\f") + "\n" for line in [*lines, ""])
    try:
        tokens = tokenize.generate_tokens(unindented.__next__)
        return [
            Comment(token.start[0], token.string, token.start[1] == 0)
            for token in tokens
            if token.type == tokenize.COMMENT
        ]
    except (SyntaxError, tokenize.TokenError):
        raise Unparsable(None, "its comments can't be told from its code")


def decoded_lines(source):
    """Splits only where Python's line numbers do, so not at a form feed."""
    lines = source.splitlines()
    first_lines = b"\n".join(lines[:2]).decode("utf-8", "replace").encode()
    encoding, _ = tokenize.detect_encoding(io.BytesIO(first_lines).readline)
    return printable(b"\n".join(lines).decode(encoding, "replace")).split("\n")


def printable(text):
    return text.encode("utf-8", "replace").decode()


def is_bare_constant(node):
    return isinstance(node, ast.Expr) and isinstance(node.value, ast.Constant)


def names_lookup_error(handler):
    """Whether the handler shows that the lookups in its try are meant as checks.

    That isn't whether it catches a KeyError, which errors.stet works out. `except Exception` does,
    but nobody writes that to ask if an item is there. So this goes by the bare names alone.
    """
    names = [node.id for node in ast.walk(handler.type) if isinstance(node, ast.Name)] if handler.type else []
    return not {"KeyError", "IndexError", "LookupError"}.isdisjoint(names)


def searched(node):
    """The container that `in` really asks about, if it's given a view or a copy."""
    match node:
        case ast.Call(ast.Attribute(inner, "keys"), [], []):
            return searched(inner)
        case ast.Call(ast.Name("list" | "tuple" | "set" | "frozenset" | "sorted"), [inner], []):
            return searched(inner)
    return node


class Converter:
    """Converts one scope, and adds it and the scopes inside it to `source`."""

    def __init__(self, source, kind, name, parent):
        self.source = source
        self.position = len(source.scopes)
        self.scope = Scope(kind, name, parent, [], [], [], False, [], [], [], [], [], [], None)
        self.mentions = set()
        self.is_generator = False
        source.scopes.append(None)

    def finish(self, body):
        statements = self.block(body)
        self.source.scopes[self.position] = self.scope._replace(
            body=statements, is_generator=self.is_generator, mentions=sorted(self.mentions)
        )
        return self.position

    def add_expr(self, node, form):
        self.source.exprs.append(Expr(node.lineno, form))
        return len(self.source.exprs) - 1

    def add_block(self, *statements):
        self.source.blocks.append(list(statements))
        return len(self.source.blocks) - 1

    def constant(self, node, value):
        # repr() refuses an integer with thousands of digits.
        is_huge = isinstance(value, int) and value.bit_length() > 64
        return self.add_expr(node, Form.constant(hex(value) if is_huge else repr(value)))

    def bind(self, name, to=Bound.unknown):
        self.scope.bindings.append(Binding(None, name, to))

    def note_key(self, key, value, converted):
        if isinstance(key, ast.Constant) and isinstance(key.value, str) and not isinstance(value, ast.Constant):
            self.scope.keyed_values.append(KeyedValue(repr(key.value), converted))
        return converted

    def target(self, node, to=Bound.unknown):
        match node:
            case ast.Name(name):
                self.bind(name, to)
            case ast.Attribute(owner, name):
                self.scope.bindings.append(Binding(owner.id if isinstance(owner, ast.Name) else "", name, to))
            case ast.Tuple(parts) | ast.List(parts):
                return self.add_expr(node, Form.sequence([self.target(part) for part in parts]))
            case ast.Starred(inner):
                return self.target(inner)
        return self.expr(node)

    def annotation(self, node):
        match node:
            case ast.Constant(str(text)):
                try:
                    return self.annotation(ast.parse(text, mode="eval").body)
                except (SyntaxError, ValueError):
                    return self.constant(node, text)
            case ast.Subscript(generic, inside):
                return self.add_expr(node, Form.item(self.expr(generic), self.annotation(inside)))
            case ast.Tuple(parts):
                return self.add_expr(node, Form.sequence([self.annotation(part) for part in parts]))
        return self.expr(node)

    def function(self, node, kind, name, decorators, body):
        inner = Converter(self.source, kind, name, self.position)
        inner.scope.decorators.extend(self.exprs(decorators))
        positional = node.args.posonlyargs + node.args.args
        for each in filter(None, [*positional, node.args.vararg, *node.args.kwonlyargs, node.args.kwarg]):
            inner.scope.parameters.append(Parameter(each.arg, each in positional))
            to = Bound.annotated(self.annotation(each.annotation)) if each.annotation else Bound.unknown
            inner.bind(each.arg, to)
        return inner.finish(body)

    def block(self, nodes):
        return self.add_block(*[each for node in nodes if not is_bare_constant(node) for each in self.statement(node)])

    def statement(self, node):
        """Returns a list, since some statements become none or several."""
        match node:
            case ast.Expr(ast.Call(ast.Name("setattr"), [owner, ast.Constant(str(name)), value]) as call):
                target = ast.copy_location(ast.Attribute(owner, printable(name)), call)
                return self.statement(ast.Assign([target], value))
            case ast.Expr(value):
                return [Statement.evaluate(self.expr(value))]
            case ast.Assign([ast.Tuple(names) as whole], ast.Tuple(values)) if len(names) == len(values):
                parts = self.exprs(values)
                targets = [self.target(name, Bound.assigned(part)) for name, part in zip(names, parts)]
                left, right = self.add_expr(whole, Form.sequence(targets)), self.add_expr(whole, Form.sequence(parts))
                return [Statement.assign([left], right)]
            case ast.Assign(targets, value):
                converted = self.expr(value)
                for each in targets:
                    self.note_key(getattr(each, "slice", None), value, converted)
                return [Statement.assign([self.target(each, Bound.assigned(converted)) for each in targets], converted)]
            case ast.AnnAssign(target, annotation, value):
                self.target(target, Bound.annotated(self.annotation(annotation)))
                return self.statement(ast.Assign([target], value)) if value else []
            case ast.AugAssign(target, _, value):
                return [Statement.update(self.target(target), self.expr(value))]
            case ast.Delete(targets):
                return [Statement.delete(self.target(each)) for each in targets]
            case ast.If(test, body, otherwise):
                return [Statement.branch(self.expr(test), self.block(body), self.block(otherwise))]
            case ast.Assert(test):
                failure = Statement.raises([self.add_expr(node, Form.variable("AssertionError"))])
                return [Statement.branch(self.expr(test), self.add_block(), self.add_block(failure))]
            case ast.Match(subject, cases):
                return self.match_statement(subject, cases)
            case ast.While(test, body, otherwise):
                return [Statement.while_loop(self.expr(test), self.block(body), self.block(otherwise))]
            case ast.For(target, items, body, otherwise) | ast.AsyncFor(target, items, body, otherwise):
                clause = Clause(self.target(target), self.expr(items), isinstance(node, ast.AsyncFor), [])
                return [Statement.for_loop(clause, self.block(body), self.block(otherwise))]
            case ast.With(items, body) | ast.AsyncWith(items, body):
                inside = None
                for item in reversed(items):
                    target = item.optional_vars and self.target(item.optional_vars)
                    context = Context(self.expr(item.context_expr), target, isinstance(node, ast.AsyncWith))
                    inside = [Statement.context(context, self.add_block(*inside) if inside else self.block(body))]
                return inside
            case ast.Try(body, handlers, otherwise, cleanup) | ast.TryStar(body, handlers, otherwise, cleanup):
                for handler in handlers:
                    if handler.name:
                        self.bind(handler.name)
                caught = [
                    Handler(self.exprs(getattr(each.type, "elts", [each.type])), self.block(each.body)) for each in handlers
                ]
                is_probing = any(map(names_lookup_error, handlers))
                attempt = Attempt(self.block(body), caught, is_probing, self.block(otherwise), self.block(cleanup))
                return [Statement.attempt(attempt)]
            case ast.Return(value):
                result = self.expr(value) if value else self.constant(node, None)
                self.scope.results.append(result)
                return [Statement.returns(result)]
            case ast.Raise(error, cause):
                return [Statement.raises(self.exprs([error, cause]))]
            case ast.Break():
                return [Statement.breaks]
            case ast.Continue():
                return [Statement.continues]
        self.declaration(node)
        return []

    def declaration(self, node):
        match node:
            case ast.FunctionDef() | ast.AsyncFunctionDef():
                kind = ScopeKind.function if isinstance(node, ast.FunctionDef) else ScopeKind.coroutine
                position = self.function(node, kind, node.name, node.decorator_list, node.body)
                self.bind(node.name, Bound.definition(position))
            case ast.ClassDef():
                inner = Converter(self.source, ScopeKind.class_body, node.name, self.position)
                inner.scope.decorators.extend(self.exprs(node.decorator_list))
                inner.scope.bases.extend(self.exprs(node.bases))
                self.bind(node.name, Bound.definition(inner.finish(node.body)))
            case ast.Import(names):
                for each in names:
                    path = each.name.split(".")
                    self.bind(each.asname or path[0], Bound.imported(Import(0, path if each.asname else path[:1])))
            case ast.ImportFrom(module, names, level):
                for each in names:
                    path = [*(module.split(".") if module else []), each.name]
                    self.bind(each.asname or each.name, Bound.imported(Import(level, path)))
            case ast.Global(names):
                self.scope.globals.extend(names)
            case ast.Nonlocal(names):
                self.scope.nonlocals.extend(names)

    def match_statement(self, subject, cases):
        """Makes a chain of branches, on a variable whose name no program can use."""
        hidden = ast.copy_location(ast.Name(f"subject of {subject.lineno}"), subject)
        chain = []
        for case in reversed(cases):
            tested, captures = [hidden], []
            for pattern in ast.walk(case.pattern):
                match pattern:
                    case ast.MatchClass(kwd_attrs=names):
                        tested += [ast.copy_location(ast.Attribute(hidden, name), pattern) for name in names]
                    case ast.MatchAs(name=str(name)) | ast.MatchStar(str(name)) | ast.MatchMapping(rest=str(name)):
                        target = self.target(ast.copy_location(ast.Name(name), pattern))
                        whole = self.expr(hidden)
                        part = self.add_expr(pattern, Form.operation(f"part {name}", [whole]))
                        captures.append(Statement.assign([target], whole if pattern is case.pattern else part))
            is_last_resort = isinstance(case.pattern, ast.MatchAs) and not case.pattern.pattern and not case.guard
            test = self.add_expr(case.pattern, Form.operation("case", self.exprs([*tested, case.guard])))
            otherwise = [Statement.raises([])] if is_last_resort else chain
            chain = [*captures, Statement.branch(test, self.block(case.body), self.add_block(*otherwise))]
        return [Statement.assign([self.target(hidden)], self.expr(subject)), *chain]

    def exprs(self, nodes):
        return [self.expr(node) for node in nodes if node]

    def expr(self, node):
        match node:
            case ast.Constant(value):
                return self.constant(node, value)
            case ast.Starred(inner):
                return self.expr(inner)
        return self.add_expr(node, self.form(node))

    def form(self, node):
        match node:
            case ast.Name(name):
                self.mentions.add(name)
                return Form.variable(name)
            case ast.Attribute(owner, name):
                return Form.attribute(self.expr(owner), name)
            case ast.Call(ast.Name("getattr" | "hasattr"), [owner, ast.Constant(str(name)), *_]):
                return Form.attribute(self.expr(owner), printable(name))
            case ast.Call(callee, positional, keywords):
                labels = ["*" if isinstance(each, ast.Starred) else None for each in positional]
                arguments = list(map(Argument, labels, self.exprs(positional)))
                arguments += [Argument(each.arg or "**", self.expr(each.value)) for each in keywords]
                if getattr(callee, "attr", None) == "setdefault" and len(positional) == 2:
                    self.note_key(*positional, arguments[1].value)
                return Form.call(self.expr(callee), arguments)
            case ast.Subscript(container, key):
                return Form.item(self.expr(container), self.expr(key))
            case ast.Compare(key, [ast.In() | ast.NotIn()], [container]):
                return Form.contains(self.expr(searched(container)), self.expr(key))
            case ast.Compare(left, [operator], [right]):
                return Form.operation(type(operator).__name__, self.exprs([left, right]))
            case ast.Await(value):
                return Form.awaited(self.expr(value))
            case ast.Yield(value) | ast.YieldFrom(value):
                self.is_generator = True
                return Form.yielded(self.expr(value) if value else self.constant(node, None))
            case ast.BoolOp(_, operands):
                return Form.either(self.exprs(operands))
            case ast.IfExp(test, if_true, if_false):
                return Form.choice(self.expr(test), self.expr(if_true), self.expr(if_false))
            case ast.Tuple(parts):
                return Form.sequence(self.exprs(parts))
            case ast.List(parts) | ast.Set(parts):
                return Form.collection(self.exprs(parts))
            case ast.Dict(keys, values):
                pairs = [[*self.exprs([key]), self.note_key(key, value, self.expr(value))] for key, value in zip(keys, values)]
                return Form.collection([part for pair in pairs for part in pair])
            case ast.ListComp(item, clauses) | ast.SetComp(item, clauses) | ast.GeneratorExp(item, clauses):
                return Form.comprehension([self.clause(each) for each in clauses], [self.expr(item)])
            case ast.DictComp(key, value, clauses):
                return Form.comprehension([self.clause(each) for each in clauses], self.exprs([key, value]))
            case ast.NamedExpr(target, value):
                return Form.named(self.target(target), self.expr(value))
            case ast.Lambda(_, result):
                body = [ast.copy_location(ast.Return(result), result)]
                return Form.function(self.function(node, ScopeKind.function, "<lambda>", [], body))
            case ast.BinOp(_, operator):
                # A long sum is a tree that's as deep as the sum is long, so flatten it.
                operands = []
                while isinstance(node, ast.BinOp) and type(node.op) is type(operator):
                    operands.append(node.right)
                    node = node.left
                return Form.operation(type(operator).__name__, self.exprs([node, *reversed(operands)]))
        operands = [child for child in ast.iter_child_nodes(node) if isinstance(child, ast.expr)]
        return Form.operation(type(getattr(node, "op", node)).__name__, self.exprs(operands))

    def clause(self, node):
        # A comprehension's variables aren't the scope's, so its target binds nothing.
        return Clause(self.expr(node.target), self.expr(node.iter), bool(node.is_async), self.exprs(node.ifs))
