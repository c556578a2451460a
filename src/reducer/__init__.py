"""Reduces Python's tree to the forms in syntax.stet. It begins in syntax.py, and each module here has one job."""
