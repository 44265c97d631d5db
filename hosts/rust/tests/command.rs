//! Runs the built command.
use std::io::Write;
use std::process::{Command, Stdio};

/// Returns the exit code, standard output and standard error.
fn run(args: &[&str], input: &[u8]) -> (i32, String, String) {
    let mut child = Command::new(env!("CARGO_BIN_EXE_split-manual"))
        .args(args)
        .stdin(Stdio::piped())
        .stdout(Stdio::piped())
        .stderr(Stdio::piped())
        .spawn()
        .unwrap();
    child.stdin.take().unwrap().write_all(input).unwrap();
    let output = child.wait_with_output().unwrap();
    let text = |bytes| String::from_utf8(bytes).unwrap();
    (
        output.status.code().unwrap(),
        text(output.stdout),
        text(output.stderr),
    )
}

#[test]
fn segments_are_numbered_by_line() {
    let expected = "1.1\t<b>止める。</b>\n1.2\t<b>待つ。</b>\n3.1\t以上\n";
    assert_eq!(
        run(&["ja"], "<b>止める。待つ。</b>\n\n以上".as_bytes()),
        (0, expected.into(), "".into())
    );
}

#[test]
fn each_explanation_is_under_its_segment() {
    let expected = "\
1.1\tStop.
\tbyte 4, break: \".\" is a break mark, and a space follows
1.2\tSee Fig. 3.
\tbyte 13, no break: \".\" is in the abbreviation \"fig.\"
";
    assert_eq!(
        run(&["en", "--explain"], b"Stop. See Fig. 3.\n"),
        (0, expected.into(), "".into())
    );
}

#[test]
fn a_line_break_is_explained_whether_or_not_it_ends_a_segment() {
    let expected = "\
1.1\tParts (arm<br/>only)
\tbyte 10, no break: the line break is inside (…)
\tbyte 20, break: \"br\" is a line break
1.2\tCable
";
    assert_eq!(
        run(&["en", "--explain"], b"Parts (arm<br/>only)<BR>Cable\n"),
        (0, expected.into(), "".into())
    );
}

#[test]
fn each_notes_segments_are_under_their_sentence() {
    let input = b"<p>Stop.<fn/><fn>Wait. See Fig. 3.</fn></p>Go.<indexterm>arm</indexterm>\n<p/>\n";
    let explained = "\
1.1\tStop.<fn/><fn></fn>
\tbyte 39, break: \"p\" is a block
1.1.2.1\tWait.
\tbyte 21, break: \".\" is a break mark, and a space follows
1.1.2.2\tSee Fig. 3.
\tbyte 30, no break: \".\" is in the abbreviation \"fig.\"
1.2\tGo.<indexterm></indexterm>
1.2.1.1\tarm
";
    assert_eq!(
        run(&["en", "--explain"], input),
        (0, explained.into(), "".into())
    );

    let plain: String = explained
        .split_inclusive('\n')
        .filter(|line| !line.starts_with('\t'))
        .collect();
    assert_eq!(run(&["en"], input), (0, plain, "".into()));
}

#[test]
fn text_in_another_encoding_is_refused() {
    let (code, output, error) = run(&["ja"], b"OK\n\x8e\x7e\x82\xdf\x82\xe9\n");
    assert_eq!((code, output.as_str()), (1, "1.1\tOK\n"));
    assert!(error.starts_with("split-manual: line 2: "), "{error}");
}

#[test]
fn an_unknown_language_is_refused() {
    assert_eq!(run(&["fr"], b"").0, 2);
}
