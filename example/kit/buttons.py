import requests

from .html import tag


def button(label, **options):
    options.pop("legacy", None)
    options["color"] = options.pop("colour", "blue")
    return tag("button", label, **options)


def feed(**options):
    options.setdefault("timeout", 5)
    return requests.get(**options).text


def _retired(**options):
    return ""
