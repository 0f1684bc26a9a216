"""Answers the port in mailboxes.stet. It only opens and decodes mail, and leaves the editing to Stet."""
import codecs
import collections
import contextlib
import email
import email.errors
import email.header
import email.message
import email.parser
import email.utils
import mailbox
import os
import re
from datetime import datetime, timedelta, timezone

from plain_text import enriched_to_text, html_to_text, unflowed
from stet import Damage, Message, Sent

# The usual envelope line has one sender, and then nothing but a date.
USUAL_ENVELOPE = re.compile(
    rb'From (?:"[^"]*")?\S* +\w{3},? +(?:\w{3} +\d\d?|\d\d? +\w{3} +\d+) +\d\d?:\d\d(?::\d\d)?'
    rb"(?: +(?:[-+]?\d+|\(?[A-Z]+\)?))*(?: remote from \S+)?\s*"
)
# A sentence could look like one of the others, so they count only above a message's headers.
OTHER_ENVELOPE = re.compile(rb"From (?:\S*(?<!:)\s*|.*(?:@|\d:\d\d).*)")
HEADERS = re.compile(rb"(?:[!-9;-~]+:.*\n(?:[ \t].*\n)*)*")
MAIL_HEADER = re.compile(rb"(?im)^(?:from|received|return-path|message-id|mime-version|content-type|x-[\w-]+):")
ESCAPED_FROM = re.compile(rb"^>(>*From )", re.MULTILINE)
ESCAPED_LINES = re.compile(rb"(?:>+From .*\n)*")
MESSAGE_ID = re.compile(r"<[^<>\s]+>")
ENCODED_WORD = r"=\?[^?\s]+\?[bBqQ]\?[^?]*\?="
ENCODED_WORDS = re.compile(rf"{ENCODED_WORD}(?:\s+{ENCODED_WORD})*")

# A piece of a message's text: its own writing, or a message that's attached to it.
Section = collections.namedtuple("Section", "text is_forwarded")


def read(path):
    stored = maildir_messages(path) if os.path.isdir(path) else mbox_messages(path)
    return [decode_message(place, raw) for place, raw in stored]


def mbox_messages(path):
    """Yields each message's place and bytes."""
    with open(path, "rb") as file:
        first_line = next((line for line in file if line.strip()), b"")
        if first_line and not first_line.startswith(b"From "):
            raise ValueError("it isn't an mbox file, since it doesn't begin with a From line")

        file.seek(-len(first_line), os.SEEK_CUR)
        with contextlib.closing(mailbox.mbox(path, create=False)) as box:
            for number, raw in enumerate(rejoined(mbox_pieces(box, file)), start=1):
                yield f"message {number}", ESCAPED_FROM.sub(rb"\1", split_envelope(raw)[1])


def mbox_pieces(box, file):
    """Yields each piece that the mailbox module finds, and whatever blank line it dropped under that in `file`."""
    for key in box.iterkeys():
        piece = box.get_bytes(key, from_=True)
        file.seek(len(piece), os.SEEK_CUR)
        yield piece, file.read(1) if file.peek(1).startswith(b"\n") else b""


def rejoined(pieces):
    """Undoes the splits that the mailbox module makes at any line of a letter that begins with "From ".

    The blank line above a false split is the letter's, so it's put back. One between messages is the file's.
    """
    message, gap_above = [], b""
    for piece, gap_below in pieces:
        if message and begins_message(*split_envelope(piece)):
            yield b"".join(message)
            message = [piece]
        else:
            message.append(gap_above + piece)
        gap_above = gap_below
    if message:
        yield b"".join(message)


def split_envelope(piece):
    """Returns a piece's first line, and what's under that and any escaped envelope lines that relaying left."""
    envelope, _, rest = piece.partition(b"\n")
    escaped = ESCAPED_LINES.match(rest)[0]
    below = rest[len(escaped) :]
    return envelope, below if are_relay_envelopes(escaped, envelope, below) else rest


def are_relay_envelopes(escaped, envelope, below):
    """Tells the escaped lines under an envelope from writing, such as ">From there we drove home"."""
    # No writing comes between a sure envelope and its headers, so there they may look like anything.
    if USUAL_ENVELOPE.fullmatch(envelope) and HEADERS.match(below)[0]:
        return True

    # Anywhere else they could be part of a letter, so each has to pass for an envelope by itself.
    return all(begins_message(line.lstrip(b">"), below) for line in escaped.splitlines())


def begins_message(envelope, rest):
    headers = HEADERS.match(rest)[0]
    if USUAL_ENVELOPE.fullmatch(envelope):
        return bool(headers) or rest.startswith((b"\n", b"\r\n"))
    return bool(OTHER_ENVELOPE.fullmatch(envelope) and MAIL_HEADER.search(headers))


def maildir_messages(path):
    """Yields each message's place and bytes, including those in the Maildir's own folders."""
    if not all(os.path.isdir(os.path.join(path, name)) for name in ("cur", "new")):
        raise ValueError("it isn't a Maildir, since it doesn't have the folders cur and new")

    for prefix, box in maildir_folders(path, "", set()):
        # A hidden file, such as .DS_Store, isn't a message.
        for key in sorted(key for key in box.keys() if not key.startswith(".")):
            yield decode_text(os.fsencode(f"file {prefix}{key}"), None, set()), box.get_bytes(key)


def maildir_folders(path, prefix, seen):
    """Yields each folder of mail at or below `path`, with its name. `seen` keeps a link from leading in a circle."""
    if os.path.realpath(path) in seen:
        return
    seen.add(os.path.realpath(path))

    names = sorted(entry.name for entry in os.scandir(path) if entry.is_dir())
    if "cur" in names or "new" in names:
        yield prefix, mailbox.Maildir(path, create=False)
        names = [name for name in names if name not in ("cur", "new", "tmp")]
    for name in names:
        yield from maildir_folders(os.path.join(path, name), f"{prefix}{name}/", seen)


class Part(email.message.Message):
    def get_content_maintype(self):
        """Keeps the parser out of an attached message that has to be decoded first."""
        encoding = str(self.get("content-transfer-encoding", "")).lower()
        if self.get_content_type() == "message/rfc822" and encoding in ("base64", "quoted-printable"):
            return "application"
        return super().get_content_maintype()


def parse(raw):
    return email.message_from_bytes(raw, Part)


def decode_message(place, raw):
    damage, attachments = set(), []
    try:
        message = parse(raw)
        body = body_text(message, attachments, damage)
    except (RecursionError, TypeError, ValueError, LookupError, AssertionError):
        # Python's parsers raise these on some malformed mail. One such message mustn't cost the rest.
        head, *rest = re.split(rb"\n\r?\n", raw, maxsplit=1)
        message = email.parser.BytesHeaderParser().parsebytes(head)
        body = decode_text(b"".join(rest), None, damage)
        damage.add(Damage.undecoded)

    headers = decode_headers(message, damage)
    return Message(
        place=place,
        id=next(iter(MESSAGE_ID.findall(headers.get("message-id", ""))), ""),
        references=MESSAGE_ID.findall(headers.get("references", "") + headers.get("in-reply-to", "")),
        sender=headers.get("from", ""),
        recipients=", ".join(headers[name] for name in ("to", "cc") if headers.get(name)),
        names_with_commas=names_with_commas(message),
        subject=headers.get("subject", ""),
        date_header=headers.get("date", ""),
        sent=parse_date(headers.get("date", "")),
        # Copies of a message differ in their line endings, and in the blank lines after them.
        body=body.replace("\r\n", "\n").rstrip("\n"),
        attachments=attachments,
        damage=sorted(damage),
    )


def decode_headers(message, damage):
    """Returns the headers that the manuscript uses, by their names in lower case."""
    wanted = ("message-id", "references", "in-reply-to", "from", "to", "cc", "subject", "date")
    return {
        name.lower(): decode_header(value, damage)
        for name, value in reversed(list(message.raw_items()))
        if name.lower() in wanted
    }


def decode_header(value, damage):
    """Returns a header's text on one line. It may have both raw 8-bit text and encoded words."""

    def decode_words(match):
        try:
            words = email.header.decode_header(match[0])
        except email.errors.HeaderParseError:
            return match[0]
        return "".join(
            word if isinstance(word, str) else decode_text(word, charset, damage) for word, charset in words
        )

    text = decode_text(value.encode("utf-8", "surrogateescape"), None, damage)
    return " ".join(ENCODED_WORDS.sub(decode_words, text).split())


def names_with_commas(message):
    """Lists the recipients' encoded names that have a comma, which would pass for a separator once decoded."""
    headers = {name.lower(): value for name, value in reversed(list(message.raw_items()))}
    encoded = [words for name in ("to", "cc") for words in ENCODED_WORDS.findall(headers.get(name, ""))]
    names = [decode_header(words, set()) for words in encoded]
    return [name for name in names if "," in name]


def decode_text(data, charset, damage):
    """Decodes by the declared charset, or as UTF-8, or failing those by a guess that's noted as damage."""
    try:
        declared = codecs.lookup(charset or "ascii").name
    except (LookupError, ValueError):
        declared = "ascii"

    # Mail that's labeled Latin-1 often has Windows' curly quotes in it.
    for name in ("cp1252" if declared == "iso8859-1" else declared, "utf-8"):
        try:
            text = data.decode(name)
            text.encode("utf-8")  # Some codecs let half of a surrogate pair through.
            return text
        except (LookupError, ValueError):
            continue

    damage.add(Damage.guessed_characters)
    is_mostly_utf8 = not data.decode("utf-8", "ignore").isascii()
    return data.decode("utf-8" if declared == "utf-8" and is_mostly_utf8 else "cp1252", "replace")


def parse_date(header):
    """Proposes a day, which archive.stet checks against the header. The time of receipt is no substitute."""
    try:
        fields = email.utils.parsedate_tz(header)
        # Programs with the year-2000 bug wrote years such as 100.
        if fields is None or fields[0] < 1900:
            return None
        clock = datetime(*fields[:5], min(fields[5], 59), tzinfo=timezone.utc)
        return Sent(day=clock.date(), moment=clock - timedelta(seconds=fields[9] or 0))
    except (ValueError, OverflowError, IndexError):
        return None


def body_text(message, attachments, damage):
    """Returns a message's writing, with > before quoted lines, and lists its other files in attachments."""
    return "\n\n".join(section.text for section in sections_of(message, attachments, damage) if section.text)


def sections_of(part, attachments, damage):
    kind = part.get_content_type()
    is_attached = part.get_content_disposition() == "attachment"
    if kind == "message/rfc822":
        enclosed = part.get_payload(0) if part.is_multipart() else parse(part.get_payload(decode=True))
        sections = [Section(forwarded_text(enclosed, attachments, damage), is_forwarded=True)]
    elif kind == "multipart/alternative" and part.is_multipart():
        # Plain text is preferred, since it's the form that replies usually quote.
        forms = sorted(part.get_payload(), key=lambda form: form.get_content_type() != "text/plain")
        sections = first_form([sections_of(form, attachments, damage) for form in forms])
    elif part.is_multipart():
        sections = [section for child in part.get_payload() for section in sections_of(child, attachments, damage)]
    elif kind in ("text/plain", "text/html", "text/enriched") and not is_attached or kind.startswith("multipart/"):
        # A multipart whose boundary is missing is printed as it is, rather than lost.
        sections = [Section(leaf_text(part, damage), is_forwarded=False)]
    else:
        attachments.append(decode_header(part.get_filename() or f"unnamed {kind}", damage))
        sections = []

    if part.defects:
        damage.add(Damage.broken_structure)
    return sections


def first_form(forms):
    """Returns the first form that has any writing, and the messages that are attached only to the others."""
    chosen = next((form for form in forms if any(each.text.strip() and not each.is_forwarded for each in form)), [])
    attached = dict.fromkeys(each for form in forms for each in form if each.is_forwarded)
    return chosen + [each for each in attached if each not in chosen]


def leaf_text(part, damage):
    text = decode_text(part.get_payload(decode=True), part.get_content_charset(), damage)
    text = re.sub(r"\r\n?", "\n", text)
    if part.get_content_type() == "text/html":
        return html_to_text(text)
    if part.get_content_type() == "text/enriched":
        return enriched_to_text(text)
    if str(part.get_param("format")).lower() == "flowed":
        return unflowed(text, deletes_space=str(part.get_param("delsp")).lower() == "yes")
    return text


def forwarded_text(message, attachments, damage):
    """Writes an attached message as if it had been forwarded in the text, so that it can be rescued."""
    headers = decode_headers(message, damage)
    names = [name for name in ("date", "to", "cc", "subject") if name in headers]
    lines = [
        f"From: {headers.get('from', '')}",
        *(f"{name.title()}: {headers[name]}" for name in names),
        "",
        *body_text(message, attachments, damage).split("\n"),
    ]
    return "Begin forwarded message:\n" + "".join(f"> {line}\n" for line in lines)
