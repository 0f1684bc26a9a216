"""Turns HTML, enriched and format=flowed mail into plain lines, with > before those that are quoted."""
import collections
import html
import re
from html.parser import HTMLParser

HIDDEN = {"script", "style", "title"}
LINES = {"div", "li", "tr", "dt", "dd", "center"}
PARAGRAPHS = {"p", "blockquote", "pre", "hr", "table", "ul", "ol", "h1", "h2", "h3", "h4", "h5", "h6"}
SPACED_MARKS = re.compile(r">+(?: >)+ *")  # a blank line, in a quotation of mail that wasn't flowed

# These copy `banner` and `field_of` in introductions.stet, which sees the lines only once they're joined.
BANNER = re.compile(r"(?i:--[-\s]*(?:original|forwarded) message[-\s]*)|Begin forwarded message:")
HEADER = re.compile(r"(?i)\*?(?:from|sent|date|to|cc|subject|reply-to|importance) *:")

# Whether the line break on each side of a line stays, even where a space at a line's end says to join them.
Breaks = collections.namedtuple("Breaks", "before after")
STANDS_ALONE = Breaks(before=True, after=True)
BEGINS_LINE = Breaks(before=True, after=False)
FLOWS = Breaks(before=False, after=False)


def marked(depth, text):
    return f"{'>' * depth} {text}" if depth else text


def unflowed(text, deletes_space):
    """Joins the lines that RFC 3676 says were only wrapped for sending."""
    lines, is_open = [], False
    for line, breaks in with_fixed_breaks(text.split("\n")):
        unmarked = line.lstrip(">")
        depth, words = len(line) - len(unmarked), unmarked.removeprefix(" ")
        is_break = words in ("", "-- ") or SPACED_MARKS.fullmatch(line)
        if breaks.before or is_break or not is_open or depth != lines[-1][0]:
            lines.append((depth, []))
        is_open = not (breaks.after or is_break) and words.endswith(" ") and not words.isspace()
        lines[-1][1].append(words[:-1] if is_open and deletes_space else words)
    return "\n".join(marked(depth, "".join(pieces)) for depth, pieces in lines)


def with_fixed_breaks(lines):
    """Yields each line, and the Breaks that it needs if it's part of an introduction.

    Outlook Express leaves a space after a banner or a header, though it didn't wrap the line there.
    A long header may really be wrapped, so it goes on until the next one or a blank line.
    """
    is_under_banner = is_in_header = False
    for line in lines:
        words = line.lstrip("> \t").rstrip()
        if BANNER.fullmatch(words) or (is_under_banner and not words):
            # A blank line ends a header, but more may follow, as they do under Apple Mail's banner.
            is_under_banner, is_in_header = True, False
            yield line, STANDS_ALONE
        elif is_under_banner and HEADER.match(words):
            is_in_header = True
            yield line, BEGINS_LINE
        else:
            # Unless this is the rest of a header, it's writing, and the introduction is over.
            is_under_banner = is_in_header
            yield line, FLOWS


def enriched_to_text(source):
    """Reads the text/enriched of RFC 1896, which Eudora and early Apple Mail sent."""

    def as_html(match):
        token = match[0].lower()
        if token in ("<excerpt>", "</excerpt>"):
            return token.replace("excerpt", "blockquote")
        if token.startswith("\n"):
            return " " + "<br>" * (len(token) - 1)
        return html.escape(token[0]) if token in ("<<", "<", "&") else ""

    return html_to_text(re.sub(r"(?i)<<|<param>[^<]*</param>|</?[a-z0-9-]+>|[<&]|\n+", as_html, source))


def html_to_text(source):
    reader = HtmlReader()
    # Word writes sections such as <![if !supportLists]>, and the parser raises an error on some of them.
    reader.feed(re.sub(r"<!\[(?!CDATA\[)", "<!", source))
    reader.close()
    reader.end_line()
    return "\n".join(reader.lines).strip("\n")


def is_indent(style):
    """The indent button of a mail program makes a blockquote with no border on its left."""
    borders = re.findall(r"border(?:-left)?: *([^ ;]*)", style.lower())
    return borders[-1:] == ["none"]


class HtmlReader(HTMLParser):
    def __init__(self):
        super().__init__()
        self.lines, self.pieces = [], []
        self.blockquotes = []  # For each open one, whether it's a quotation and not just an indent.
        self.is_hidden = self.is_preformatted = False

    def end_line(self, even_if_blank=False):
        text = "".join(self.pieces)
        text = text.rstrip() if self.is_preformatted else " ".join(text.split())
        if text or even_if_blank and self.lines and self.lines[-1].strip("> "):
            # The marks are spaced, so that they can't pass for the arrows in ">>> BRING A DISH <<<".
            self.lines.append("> " * sum(self.blockquotes) + text)
        self.pieces = []

    def break_at(self, tag):
        if tag in LINES or tag in PARAGRAPHS:
            self.end_line()
        if tag in PARAGRAPHS:
            self.end_line(even_if_blank=True)

    def handle_starttag(self, tag, attrs):
        self.break_at(tag)
        if tag in HIDDEN:
            self.is_hidden = True
        elif tag == "body":
            self.is_hidden = False  # A title may never be closed.
        elif tag == "br":
            self.end_line(even_if_blank=True)
        elif tag == "pre":
            self.is_preformatted = True
        elif tag in ("td", "th"):
            self.pieces.append(" ")
        elif tag == "blockquote":
            self.blockquotes.append(not is_indent(dict(attrs).get("style") or ""))

    def handle_endtag(self, tag):
        self.break_at(tag)
        if tag in HIDDEN:
            self.is_hidden = False
        elif tag == "pre":
            self.is_preformatted = False
        elif tag == "blockquote" and self.blockquotes:
            self.blockquotes.pop()

    def handle_data(self, data):
        if self.is_hidden:
            return
        first, *others = data.split("\n") if self.is_preformatted else [data]
        self.pieces.append(first)
        for line in others:
            self.end_line(even_if_blank=True)
            self.pieces.append(line)
