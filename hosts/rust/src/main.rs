//! Splits each line of standard input as a paragraph, and prints its numbered segments.
//! Each note's segments are under their sentence.
use std::io::{self, BufRead, BufWriter, Write};
use std::{env, error::Error, process::ExitCode};
use stet_splitter::{english_rules, japanese_rules, Rules, Split, Splitter};

type Result<T> = std::result::Result<T, Box<dyn Error>>;

fn main() -> ExitCode {
    let args: Vec<_> = env::args_os().skip(1).collect();
    let args: Vec<_> = args.iter().map(|arg| arg.to_str()).collect();
    let (rules, explain) = match args[..] {
        [Some("en")] => (english_rules(), false),
        [Some("ja")] => (japanese_rules(), false),
        [Some("en"), Some("--explain")] => (english_rules(), true),
        [Some("ja"), Some("--explain")] => (japanese_rules(), true),
        _ => {
            eprintln!("usage: split-manual en|ja [--explain] < paragraphs");
            return ExitCode::from(2);
        }
    };

    match rules
        .map_err(Into::into)
        .and_then(|rules| run(&rules, explain))
    {
        Ok(()) => ExitCode::SUCCESS,
        Err(error) => {
            eprintln!("split-manual: {error}");
            ExitCode::FAILURE
        }
    }
}

fn run(rules: &Rules, explain: bool) -> Result<()> {
    let splitter = Splitter::new(rules)?;
    let mut out = BufWriter::new(io::stdout().lock());
    for (line_number, line) in (1..).zip(io::stdin().lock().lines()) {
        let paragraph = line.map_err(|error| format!("line {line_number}: {error}"))?;
        let split = splitter.split(&paragraph)?;
        print_segments(&mut out, &line_number.to_string(), &split, explain)?;
    }

    Ok(out.flush()?)
}

/// `label` numbers the line or the note, so 1.2.1.3 is the third segment of the first note in 1.2.
fn print_segments(out: &mut impl Write, label: &str, split: &Split, explain: bool) -> Result<()> {
    let mut held = split.held.iter().peekable();
    for (index, segment) in split.segments.iter().enumerate() {
        if segment.source.is_empty() {
            continue; // The line or the note is blank.
        }

        writeln!(out, "{label}.{}\t{}", index + 1, segment.text()?)?;
        if explain {
            let end = segment.start + segment.source.len();
            while let Some(mark) = held.next_if(|mark| mark.offset < end) {
                writeln!(out, "\tbyte {}, {mark}", mark.offset)?;
            }
            if let Some(reason) = split.breaks.get(index) {
                writeln!(out, "\tbyte {}, {reason}", reason.offset)?;
            }
        }

        for (number, note) in (1..).zip(&segment.notes) {
            let note_label = format!("{label}.{}.{number}", index + 1);
            print_segments(out, &note_label, &note.content, explain)?;
        }
    }

    Ok(())
}
