"""Reads mail for mail_reader.py. requirements.txt lists this folder, so that it ships with the program."""
