"""Checks that each export's result belongs to its caller, given the C build's markers.json.

C and Go get a borrowed result as a pointer into the track, which the next change may overwrite or
free. Every other language copies it, so their tests can't show the mistake.
"""

import json
import re
import sys

with open(sys.argv[1]) as file:
    interface = json.load(file)

types = {type["c"]: type for type in interface["types"]}
owned_forms = {"case", "handle", "list", "optional", "record", "tuple", "variant"}


def is_owned(name):
    if re.fullmatch(r"void|bool|float|double|u?int\d+_t", name):
        return True
    if name.startswith("struct {"):
        return all(is_owned(field) for field in re.findall(r" ([^;{]+) \w+;", name[7:]))
    type = types.get(name)
    if type is None or type["form"] not in owned_forms:
        return False
    parts = [member["type"] for member in type["members"]]
    return all(is_owned(part) for part in parts + ([type["item"]] if "item" in type else []))


assert interface["exports"]
faults = [
    f"{export['name']} returns {export['result']}, which its caller doesn't wholly own"
    for export in interface["exports"]
    if not is_owned(export["result"])
]
if faults:
    sys.exit("\n".join(faults))
