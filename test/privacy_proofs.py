#!/usr/bin/env python3
"""Fails if an export has no proof in src/privacy.stet, and isn't listed here as only tested."""
import pathlib
import re

# These work on accounts, which the proofs' two worlds don't have. src/access.tests covers them.
ONLY_TESTED = {
    "account.change_password", "account.is_admin", "account.is_designer", "account.join",
    "account.sign_in", "people.invite", "people.list", "people.set_disabled", "people.set_role",
    "people.withdraw", "reset.send_link", "reset.set_password",
}

src = pathlib.Path(__file__).resolve().parent.parent / "src"
exports = {
    f"{file.stem}.{name}"
    for file in src.rglob("*.stet")
    for name in re.findall(r"^export \w+ (\w+)", file.read_text("utf-8"), re.MULTILINE)
}
called = set(re.findall(r"=> (\w+\.\w+)\(", (src / "privacy.stet").read_text("utf-8")))

mismatched = (exports - called) ^ ONLY_TESTED
assert not mismatched, f"prove these in src/privacy.stet, or mend the list: {sorted(mismatched)}"
