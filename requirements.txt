# files: legacy/permit_office.py
