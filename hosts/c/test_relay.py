"""Tests the sample caller. Its argument is the built program."""
import itertools
import pathlib
import string
import subprocess
import sys
import tempfile
import unittest

RELAY = str(pathlib.Path(sys.argv.pop()).resolve())
SAMPLES = pathlib.Path(__file__).parent / "samples"
DECLARATION = '<?xml version="1.0" encoding="UTF-8"?>\n'
TWO_ELEMENTS = "<E><Body><a/><!--c--><b/></Body></E>"


def relay(*args, folder=SAMPLES):
    done = subprocess.run([RELAY, *args], cwd=folder, capture_output=True, text=True, timeout=60)
    return done.returncode, done.stdout, done.stderr


def relay_files(files, budget="1000"):
    """Runs it on a message and perhaps an envelope, given the text of each by its name."""
    with tempfile.TemporaryDirectory() as folder:
        for name, xml in files.items():
            pathlib.Path(folder, name).write_text(xml)
        return relay(budget, *files, folder=folder)


def relay_text(xml, budget="1000"):
    return relay_files({"in.xml": xml}, budget)


class RelayTest(unittest.TestCase):
    def test_lifts_the_payload(self):
        order = '<m:order xmlns:m="urn:orders" m:id="7"><buyer>Fish &amp; Chips Ltd</buyer></m:order>'
        self.assertEqual(relay("1000", "order.xml"), (0, f"{DECLARATION}{order}\n", ""))

    def test_inserts_the_payload(self):
        message = (
            '<Message xmlns="urn:bus" xmlns:m="urn:routing"><m:to>billing</m:to><Body>'
            '<m1:order xmlns="" xmlns:m1="urn:orders" m1:id="7"><buyer>Fish &amp; Chips Ltd</buyer></m1:order>'
            "</Body></Message>"
        )
        self.assertEqual(relay("1000", "order.xml", "envelope.xml"), (0, f"{DECLARATION}{message}\n", ""))

    def test_reports_both_tags(self):
        error = "in.xml:3:1: the end tag </a> doesn't match the start tag <Body> (opened at 2:3)\n"
        self.assertEqual(relay_text("<a>\n  <Body>\n</a>"), (1, "", error))

    def test_refuses_an_external_entity(self):
        xml = '<!DOCTYPE a [<!ENTITY e SYSTEM "in.xml">]><a><Body><b>&e;</b></Body></a>'
        self.assertEqual(relay_text(xml), (1, "", "in.xml:1:25: the entity e is external\n"))

    def test_keeps_the_budget(self):
        error = "order.xml:2:64: the document expands past its budget of 20 bytes\n"
        self.assertEqual(relay("20", "order.xml"), (1, "", error))

    def test_limits_the_memory_of_a_tree_that_fits_the_budget(self):
        defaults = "".join(f" {name} CDATA ''" for name in string.ascii_letters)
        entities = f"<!ENTITY e '{'<b/>' * 60}'><!ENTITY f '{'&e;' * 60}'>"
        xml = f"<!DOCTYPE a [<!ATTLIST b{defaults}>{entities}]><a>{'&f;' * 50}</a>"
        self.assertEqual(relay_text(xml, "10000000"), (1, "", "in.xml: out of memory\n"))

    def test_searches_long_namespaces_quickly(self):
        # Comparing these two names for each child would take minutes.
        long = "x" * 8_000_000
        xml = f"<r:a xmlns:r='{long}1' xmlns='{long}2'>{'<Body/>' * 500_000}</r:a>"
        error = "in.xml: there's no Body with an element in it\n"
        self.assertEqual(relay_text(xml, "20000000"), (1, "", error))

    def test_needs_a_payload(self):
        error = "envelope.xml: there's no Body with an element in it\n"
        self.assertEqual(relay("1000", "envelope.xml"), (1, "", error))

    def test_refuses_a_second_payload(self):
        error = "two.xml: the Body holds more than one element\n"
        self.assertEqual(relay_files({"two.xml": TWO_ELEMENTS}), (1, "", error))

    def test_moves_several_payloads_into_an_envelope(self):
        message = {"two.xml": '<E xmlns:m="urn:m"><Body><m:a/><!--c--><b/></Body></E>'}
        sent = '<V xmlns:m="urn:r"><Body><m1:a xmlns:m1="urn:m"/><b/></Body></V>'
        self.assertEqual(
            relay_files({**message, "v.xml": '<V xmlns:m="urn:r"><Body/></V>'}), (0, f"{DECLARATION}{sent}\n", "")
        )
        self.assertEqual(relay_files(message), (1, "", "two.xml: the Body holds more than one element\n"))

    def test_uses_the_prefixes_of_an_envelope(self):
        files = {"two.xml": '<E xmlns:m="urn:m"><Body><m:a/><m:b/></Body></E>', "v.xml": '<V xmlns:k="urn:m"><Body/></V>'}
        sent = '<V xmlns:k="urn:m"><Body><k:a/><k:b/></Body></V>'
        self.assertEqual(relay_files(files), (0, f"{DECLARATION}{sent}\n", ""))

    def test_gives_up_on_a_result_over_256_mb(self):
        # Each element carries its own copy of the long namespace, and text makes up the rest.
        namespace, count = "n" * 1_000_000, 268
        moved = f'<m:a xmlns:m="{namespace}"/>'
        rest = (256 << 20) - len(f"{DECLARATION}<V><Body></Body></V>") - count * len(moved)

        def relay_with_text(size):
            message = f"<E xmlns:m='{namespace}'><Body>{'<m:a/>' * count}</Body></E>"
            return relay_files({"in.xml": message, "v.xml": f"<V><Body>{'t' * size}</Body></V>"}, "2000000")

        code, text, error = relay_with_text(rest)
        self.assertEqual((code, len(text), text.count(moved), error), (0, (256 << 20) + 1, count, ""))
        code, text, error = relay_with_text(rest + 1)
        self.assertEqual((code, len(text), error), (1, 0, "in.xml: the result is too large\n"))

    def test_refuses_a_second_body(self):
        messages = [
            "<E><Body><a/></Body><Body><b/></Body></E>",
            "<E><Body/>text<Header/><!--c--><Body/></E>",
            "<E><Body><a/><b/></Body><Body/></E>",
            "<s:E xmlns:s='S'><Body xmlns='S'><a/></Body><Body/><t:Body xmlns:t='S'/></s:E>",
        ]
        envelopes = [{}, {"v.xml": '<V xmlns:m="urn:r"><Body/></V>'}]
        for xml, envelope in itertools.product(messages, envelopes):
            with self.subTest(xml=xml, envelope=envelope):
                error = "bb.xml: there's more than one Body\n"
                self.assertEqual(relay_files({"bb.xml": xml, **envelope}), (1, "", error))

    def test_passes_over_what_only_looks_like_a_second_body(self):
        for other in ["<Body xmlns='X'/>", "<T><Body/></T>", "<Bodys/>", "<body/>", "<?Body?>"]:
            with self.subTest(other=other):
                self.assertEqual(relay_text(f"<E><Body><a/></Body>{other}</E>"), (0, f"{DECLARATION}<a/>\n", ""))

    def test_searches_long_namespaces_quickly_for_a_second_body(self):
        long = "x" * 8_000_000
        xml = f"<r:a xmlns:r='{long}1' xmlns='{long}2'><r:Body><b xmlns=''/></r:Body>{'<Body/>' * 500_000}</r:a>"
        self.assertEqual(relay_text(xml, "20000000"), (0, f"{DECLARATION}<b/>\n", ""))

    def test_uses_the_first_body_of_an_envelope(self):
        files = {"in.xml": "<E><Body><a/></Body></E>", "v.xml": "<V><Body/><Body/></V>"}
        self.assertEqual(relay_files(files), (0, f"{DECLARATION}<V><Body><a/></Body><Body/></V>\n", ""))

    def test_lets_an_envelope_hold_several_elements(self):
        files = {"one.xml": "<E><Body> <!--c--><x/> </Body></E>", "two.xml": TWO_ELEMENTS}
        self.assertEqual(relay_files(files), (0, f"{DECLARATION}<E><Body><a/><!--c--><b/><x/></Body></E>\n", ""))

    def test_passes_on_every_element_of_a_body_or_refuses_it(self):
        elements = ["<a/>", "<b><c/><d/></b>"]
        children = [*elements, "text", "<!--c-->", "<?p?>"]
        bodies = [body for size in range(5) for body in itertools.product(children, repeat=size)]
        envelope = "<W><Body><x/><y/>{}</Body></W>"
        for body, is_wrapped in itertools.product(bodies, [False, True]):
            files = {"in.xml": f"<E><Header/><Body>{''.join(body)}</Body><Trailer/></E>"}
            if is_wrapped:
                files["envelope.xml"] = envelope.format("")

            payloads = [child for child in body if child in elements]
            if len(payloads) == 1 or (payloads and is_wrapped):
                sent = envelope.format("".join(payloads)) if is_wrapped else payloads[0]
                expected = (0, f"{DECLARATION}{sent}\n", "")
            elif payloads:
                expected = (1, "", "in.xml: the Body holds more than one element\n")
            else:
                expected = (1, "", "in.xml: there's no Body with an element in it\n")
            with self.subTest(files=files):
                self.assertEqual(relay_files(files), expected)

    def test_refuses_bad_arguments(self):
        self.assertEqual(relay("1000", "missing.xml")[:2], (1, ""))
        for args in [(), ("lots", "order.xml"), ("-1", "order.xml"), ("9" * 20, "order.xml")]:
            self.assertEqual(relay(*args)[:2], (2, ""))


unittest.main()
