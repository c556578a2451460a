from kit.buttons import button, feed


def render():
    return [
        button("Apply", colour="green"),
        button("Visit", colur="green"),
        button("Call", color="green"),
        button("Write", text="Write to us"),
        feed(url="https://example.org/news", timeuot=1),
    ]
