// The model's random towns go through the whole command, as untidy CSV files.
import json
import random { Rng }
import server/scenarios
import /src/exports { Document, Export }
import /src/main { Files }
import /src/model { Town }

fn random_export(is_traced: Bool, edit rng: Rng) -> Export {
  Export.of(if is_traced { Town.random_traced(edit rng) } else { Town.random(edit rng) }, edit rng)
}

fn files_of(export: Export, edit rng: Rng) -> Files {
  Files {
    equipment: Export.equipment_csv(edit rng),
    lines: export.lines_csv(edit rng),
    reports: export.reports_csv(edit rng),
  }
}

test "from untidy files, the JSON and the text both say what the model does" (seed: u64)
    with scenarios {
  var rng = random.new(seed)
  export = random_export(is_traced: each(false, true), edit rng)
  files = files_of(export, edit rng)

  as_json = files.run("{export.options()} --json")
  expect as_json.exit_code == 0 and as_json.stderr == ""
  document = json.decode_strict<Document>(as_json.stdout)
  export.expect_findings(document)

  as_text = files.run(export.options())
  expect as_text.exit_code == 0 and as_text.stderr == ""
  expect as_text.stdout.lines().map(line => line.words().list().join(" ")) == document.lines()
}

test "with --skip-copies, a town prints the same with any copies or none" (seed: u64)
    with scenarios {
  var rng = random.new(seed)
  export = random_export(is_traced: each(false, true), edit rng)
  files = files_of(export, edit rng)
  with_copies = Files { ..files, reports: export.reports_csv(edit rng, max_copies: 3) }
  for format in ["", "--json"] {
    options = "{export.options()} {format}"
    usual = files.pipe(options)
    expect usual.exit_code == 0 and usual.stderr == ""
    expect files.pipe("{options} --skip-copies") == usual
    expect with_copies.pipe("{options} --skip-copies") == usual
  }
}
