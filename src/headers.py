"""The Python side of headers.stet."""
from __future__ import annotations

from email import errors
from email.headerregistry import HeaderRegistry

from stet import Address, Defect, DefectKind, Header

# Looking a header up makes a new class each time, so it's done once.
ToHeader = HeaderRegistry()["To"]

DEFECT_KINDS = {
    errors.ObsoleteHeaderDefect: DefectKind.obsolete_syntax,
    errors.NonASCIILocalPartDefect: DefectKind.non_ascii_local_part,
}


def parse(texts: list[str]) -> list[Header]:
    return [parse_header(text) for text in texts]


def parse_header(text: str) -> Header:
    try:
        header = ToHeader("To", text)
        addresses = header.addresses
    except MemoryError:
        raise
    except Exception as error:
        # The parser should only report defects, but "a@" raises IndexError, and there are others.
        return Header([], [Defect(DefectKind.invalid, f"the parser gave up with {type(error).__name__}")])

    return Header(
        [Address(valid(each.display_name), valid(each.username), valid(each.domain)) for each in addresses],
        [Defect(DEFECT_KINDS.get(type(each), DefectKind.invalid), valid(str(each))) for each in header.defects],
    )


def valid(text: str) -> str:
    """Replaces the lone surrogates that a damaged encoded word leaves, which aren't UTF-8."""
    return text.encode("utf-8", "replace").decode("utf-8")
