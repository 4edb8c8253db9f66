#!/usr/bin/env python3
"""Runs the built program, PROGRAM, on a large address book and on huge pastes."""
import fcntl, json, os, pty, select, struct, subprocess, termios, time

CONTACTS = 100_000
PASTE_BYTES = 200_000
PATIENCE = 60
F7 = "\x1b[18~"


class Clerk:
    def __init__(self, folder):
        self.terminal, theirs = pty.openpty()
        fcntl.ioctl(theirs, termios.TIOCSWINSZ, struct.pack("HHHH", 24, 200, 0, 0))
        os.set_blocking(self.terminal, False)
        self.process = subprocess.Popen(
            [os.environ["PROGRAM"], folder], stdin=theirs, stdout=theirs, start_new_session=True
        )
        os.close(theirs)

    def __enter__(self):
        return self

    def __exit__(self, *_):
        self.process.kill()
        self.process.wait()

    def press(self, what, keys, expected):
        """Types the keys, and waits for the text. Ctrl-L has the whole screen drawn again."""
        unsent, seen, start = (keys + "\x0c").encode() if keys else b"", b"", time.time()
        while unsent or expected.encode() not in seen:
            assert time.time() - start < PATIENCE, f"{what}: no {expected!r} in {seen[-3000:]!r}"
            readable, writable, _ = select.select(
                [self.terminal], [self.terminal] if unsent else [], [], 1
            )
            if readable:
                seen += os.read(self.terminal, 1 << 16)
            if writable:
                unsent = unsent[os.write(self.terminal, unsent[:4096]):]
        print(f"{time.time() - start:6.2f} s  {what}")

    def paste(self, what, text, expected):
        self.press(what, f"\x1b[200~{text}\x1b[201~", expected)


def large_book():
    contacts = [
        dict(country="United States", name=f"Customer{n} Smith", street=f"{n + 1} Main Street",
             town="Salem", region="OR", postal_code="97301", phone=f"503{n:07}")
        for n in range(CONTACTS)
    ]
    contacts[54_321]["name"] = "Jane Doe"
    os.mkdir("large")
    with open("large/contacts.json", "w") as file:
        json.dump({"contacts": contacts}, file)

    with Clerk("large") as clerk:
        clerk.press("start", "", "Country")
        clerk.paste("paste", "Jane Deo, 54322 Main St, Salem OR 97301", "looks like contact 54322")
        clerk.press("compare", "\x13", "Likely duplicate 1 of 1")
        clerk.press("merge", "\x1b[B\x1b[C\ry", "Merged into contact 54322")
        clerk.press("list", "\x1bOR", f"of {CONTACTS}")
        clerk.press("search", "jane", f"(1 of {CONTACTS})")

    contacts = json.load(open("large/contacts.json"))["contacts"]
    assert len(contacts) == CONTACTS and contacts[54_321]["name"] == "Jane Deo"
    label = open("large/labels/54322.txt").read()
    assert label == "Jane Deo\n54322 Main Street\nSalem, OR 97301\nUNITED STATES\n", label


def large_book_edits():
    f3, f5, f6, f8 = "\x1bOR", "\x1b[15~", "\x1b[17~", "\x1b[19~"
    with Clerk("large") as clerk:
        clerk.press("start", "", "Country")
        clerk.press("list", f3, f"of {CONTACTS}")
        clerk.press("open", f5, f"Editing contact {CONTACTS}")
        clerk.press("move", f6, "Paste the new address")
        clerk.paste("paste", "9 Oak Ave, Salem OR 97301", "Sorted for")
        clerk.press("list the changes", "\x13", "Save 1 change")
        clerk.press("correct", "y", f"Saved contact {CONTACTS}")
        clerk.press("list", f3, f"of {CONTACTS}")
        clerk.press("print", "\r", "The label is in")
        clerk.press("ask to remove", f8, f"Remove contact {CONTACTS}?")
        clerk.press("remove", "y", f"of {CONTACTS - 1}")
        clerk.press("open", f5, f"Editing contact {CONTACTS - 1}")
        clerk.press("rename and move", f"\t\t\x15Jane Deo{f6}", "Paste the new address")
        clerk.paste("paste", "54322 Main St, Salem OR 97301", "looks like contact 54322")
        clerk.press("compare", "\x13", "Likely duplicate 1 of 1")
        clerk.press("join", "\ry", f"and removed contact {CONTACTS - 1}")

    contacts = json.load(open("large/contacts.json"))["contacts"]
    assert len(contacts) == CONTACTS and contacts.index(None) == CONTACTS - 2 and contacts[-1] is None
    assert os.listdir("large/labels") == ["54322.txt"]


def large_book_undos():
    before = json.load(open("large/contacts.json"))["contacts"]
    with Clerk("large") as clerk:
        clerk.press("start", "", "Country")
        clerk.paste("paste", "Ann Reed, 5 Elm St, Salem OR 97301", "Sorted for")
        clerk.press("add", "\x13", f"Saved as contact {CONTACTS + 1}")
        clerk.press("ask to undo", F7, "will go")
        clerk.press("undo", "y", "is gone")
        clerk.press("open", "\x1bOR\x1b[15~y", f"Editing contact {CONTACTS - 2}")
        clerk.press("correct", "\t\ts\x13y", f"Saved contact {CONTACTS - 2}")
        clerk.press("ask to undo", F7, "after 1 change")
        clerk.press("undo", "y", "is restored")

    assert json.load(open("large/contacts.json"))["contacts"] == before + [None]
    assert sorted(os.listdir("large/labels")) == ["54322.txt", f"{CONTACTS - 2}.txt"]
    assert sorted(os.listdir("large")) == ["contacts.json", "countries", "labels"]


def huge_pastes():
    address = "Jane Doe\r12 Main St Apt 4\rSalem, OR 97301\rTel: 555-0134\r"
    pieces = [address, "word ", "x", "apt ", "to apt 1 ", "555-0134 ", "Name:\r", "12345 ",
              "302-1450 Oak St\r", "3 - ", "Apt/Suite: 4 ", "> ", "first floor ",
              "Apt 4 - , B\r", "Floor: 3\r", "Address line 2: 4B\r", "Apt: N/A ", "Lot 4 Unit 2 ",
              "20121 Milano(Italy) ", "x, First name: ", "ct 06103 ", "Portland, Ore. 97201\r",
              "8500 No. 3 Rd\r", "58 Upper Ground, ", "Unit-PHA ", "4 Rear x "]
    for index, piece in enumerate(pieces):
        with Clerk(f"paste{index}") as clerk:
            clerk.press("start", "", "Country")
            text = "Name: Al\r" * (piece != "Name:\r") + piece * (PASTE_BYTES // len(piece)) + "\rCompany: Acme"
            clerk.paste(f"paste of {piece[:12]!r}", text, "Sorted for")
            clerk.press("save", "\x13", "a leftover names Italy" if "Italy" in piece else "Saved as contact 1")


def many_leftovers():
    notes = "".join(f"\rOrder {n}" for n in range(PASTE_BYTES // 12))
    with Clerk("leftovers") as clerk:
        clerk.press("start", "", "Country")
        for space, outcome in [(14, "Saved as contact 1"), (15, "In the form: Space 15")]:
            clerk.paste("paste", f"Jane Doe\r12 Main St\rSalem OR 97301{notes}\rSpace {space}", "Sorted for")
            clerk.press("save with many leftovers", "\x13", outcome)

        clerk.press("open with many leftovers", "n\x1bOR\x1b[15~", "Editing contact 2")
        clerk.paste("paste", notes.replace("Order", "Note"), "Sorted for")
        clerk.press("list many changes", "\x13n\x1b[F", "Leftover added: Note 166")
        clerk.press("correct", "y", "Saved contact 2")
        clerk.press("list many changes to undo", F7 + "\x1b[F", "Leftover dropped: Note 166")
        clerk.press("undo", "y", "is restored")
        clerk.press("correct again", "\x13ny", "Saved contact 2")
        clerk.press("join", "\x1bOR\x1b[15~\x13\ry", "and removed contact 2")
        clerk.press("remove", "\x1bOR\x1b[19~y", "Removed contact 1")


def many_remarks():
    letters = str.maketrans("0123456789", "abcdefghij")
    notes = "".join(f"\rOrder {n}" for n in range(PASTE_BYTES // 12)).translate(letters)
    with Clerk("remarks") as clerk:
        clerk.press("start", "", "Country")
        for door, outcome in [("Upstairs", "Saved as contact 1"), ("Downstairs", "In the form: Downstairs")]:
            clerk.paste("paste", f"Jane Doe\r12 Main St\rSalem OR 97301{notes}\rAddress 2: {door}", "Sorted for")
            clerk.press("save with many remarks", "\x13", outcome)


def long_remarks():
    for index, piece in enumerate(["If out, try Apt 5\r", "if out - Apt 5, ", "Apt 4, ", "9 Oak Ave\rApt: 7\r"]):
        with Clerk(f"below{index}") as clerk:
            clerk.press("start", "", "Country")
            for outcome in ["Saved as contact 1", "same address"]:
                text = "Jane Doe\r12 Main St\rSalem OR 97301\r" + piece * (PASTE_BYTES // len(piece))
                clerk.paste(f"paste of {piece[:12]!r} below an address", text, "Sorted for")
                clerk.press("save", "\x13", outcome)


large_book()
large_book_edits()
large_book_undos()
huge_pastes()
many_leftovers()
many_remarks()
long_remarks()
