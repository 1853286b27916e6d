// Checks translators' templates, and fills them in.
