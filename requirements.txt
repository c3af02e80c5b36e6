# files: legacy/telehealth.py
