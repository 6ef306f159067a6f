"""The Python side of etree.stet."""
from xml.etree import ElementTree

from stet import Element, Malformed, Node

# Both sides walk the tree by recursion. A word processor's files nest about a dozen deep.
MAX_DEPTH = 100


def parse(source, prefixes):
    def prefixed(name):
        namespace, _, local = name[1:].partition("}")
        return f"{prefixes[namespace]}:{local}" if namespace in prefixes else name

    def convert(element, depth):
        if depth > MAX_DEPTH:
            raise Malformed(f"elements nest more than {MAX_DEPTH} deep")

        children = [Node.text(element.text)] if element.text else []
        for child in element:
            children.append(Node.element(convert(child, depth + 1)))
            if child.tail:
                children.append(Node.text(child.tail))

        attributes = {prefixed(name): value for name, value in element.attrib.items()}
        return Element(prefixed(element.tag), attributes, children)

    try:
        root = ElementTree.fromstring(source)
    except (ElementTree.ParseError, LookupError, ValueError) as error:
        # The last two are for an encoding that the parser doesn't know or can't use.
        raise Malformed(str(error)) from None

    return convert(root, 1)
