def tag(name, /, text="", color="black"):
    return f'<{name} style="color: {color}">{text}</{name}>'
