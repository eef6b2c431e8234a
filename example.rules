# A starting point. Preview what it would do in your folder before you use --apply.
skip node_modules

application Emacs
  backup    {name}~ {name}.~{number}~
  temporary #{name}#
  marker    .#{name}

application Firefox
  partial   {name}.part

application Chrome
  partial   {name}.crdownload

application Scripts
  temporary .{name}.{random}.tmp
  backup    {name}.bak
  lock      .{name}.lock

files *.json *.ipynb
  json

files *.pdf
  begins-with %PDF-
  # Only a line ending may follow, since an update that was cut short has the old %%EOF near its end.
  near-end %%EOF 7

files *.png
  begins-with "\x89PNG"
  ends-with "IEND\xae\x42\x60\x82"

files *.zip *.docx *.xlsx *.odt
  begins-with PK
  zip

files *.svg
  near-end </svg> 16
