//! Splits paragraphs of a megabyte or more. Any search that took quadratic time would hang here.
use std::time::Instant;
use stet_splitter::{japanese_rules, join, stet, Splitter};

const COUNT: usize = 200_000;

fn splitter() -> Splitter {
    Splitter::new(&japanese_rules().unwrap()).unwrap()
}

fn assert_segments(name: &str, paragraph: String, count: usize) {
    let start = Instant::now();
    let segments = splitter().split(&paragraph).unwrap().segments;
    println!("{name}: {} bytes in {:?}", paragraph.len(), start.elapsed());
    assert_eq!(segments.len(), count, "{name}");
    assert!(join(&segments).unwrap() == paragraph, "{name}");
}

#[test]
fn a_whole_manual_can_be_one_paragraph() {
    let sentences = "<b>エラーE-10.2が出たら、電源を切ります。「完了。」と出ます。</b>See Fig. 3. ";
    assert_segments("manual", sentences.repeat(50_000), 150_000);
}

#[test]
fn long_runs_take_linear_time() {
    for run in [
        "<a t=\"",
        "<b>",
        "&a",
        "&#1",
        "。",
        "！\u{301}",
        "1．",
        "A",
        " ",
        "\n\t",
        " \n<b>",
        "ERR.\n  204 ",
        "\u{1f1ef}",
        "(",
        "\" ",
        "http://",
        "a.<x/>",
        "Fig. ",
        "e.g. ",
        "no. A-1 ",
        ". and",
        "！？",
        "./",
        "<x/> ",
        "http://(a",
        "<a b=/",
        "”あ",
        "”？”",
        "（]",
        ".[1]",
        "Fig.[1] ",
        "※1 ",
        "[1",
        "no. <x/> ",
        "'あ",
        "’？’印",
        "〝あ。〞と",
        "• ii.<br/>",
        "in. × ",
        "ｅｔｃ．の",
        "※1,",
    ] {
        assert_segments(run, run.repeat(COUNT), 1);
    }

    // Each segment is a list's letter and a sentence, apart from the first.
    assert_segments("letters", ". a".repeat(COUNT), COUNT / 2 + 1);

    // These are never closed, so they're text, and the ! or ? in each one is a break mark.
    for run in ["<!--", "<?あ", "<![CDATA["] {
        assert_segments(run, run.repeat(COUNT), COUNT + 1);
    }
}

#[test]
fn long_sentence_ends_take_linear_time() {
    let ending = |mark: &str, run: &str, rest: &str| mark.to_owned() + &run.repeat(COUNT) + rest;
    assert_segments("last footnote marks", ending("あ。", "※1", ""), 1);
    assert_segments("footnote marks", ending("あ。", "※1", "い。"), 2);
    assert_segments("sups", ending("あ。", "<sup>1</sup>」", "い。"), 2);
    assert_segments("commas", ending("Go.", "[1],", "[2] Go."), 2);
    assert_segments("numeral", ending("Go. ", "i", ". Go."), 2);
    assert_segments("digits", ending("Go.[", "1", "] Go."), 2);
    assert_segments("question", ending("か", "？", "ボタン"), 2);
}

#[test]
fn deep_nesting_takes_linear_time_and_no_stack() {
    let nested = |open: &str, close: &str| open.repeat(COUNT) + "あ。い。" + &close.repeat(COUNT);
    assert_segments("tags", nested("<b>", "</b>"), 2);
    assert_segments("stray tags", nested("<b>", "</i>"), 2);
    assert_segments("brackets", nested("「", "」"), 1);
    assert_segments("stray brackets", nested("「", "）"), 2);
}

#[test]
fn many_blocks_and_notes_take_linear_time() {
    for (run, count) in [
        ("<li>あ</li>", COUNT),
        ("<li>「", COUNT),
        ("<p> <b> </b></p>", 1),
        ("<p><fn/>", COUNT),
        ("あ。<fn>い。</fn>", COUNT),
        ("あ<fn/>", 1),
        (" <fn/>", 1),
        ("<fn>", 1),
    ] {
        assert_segments(run, run.repeat(COUNT), count);
    }

    let between = "Go.".to_owned() + &" <fn/>".repeat(COUNT) + "Go.";
    assert_segments("notes between sentences", between, 2);
}

#[test]
fn many_line_breaks_take_linear_time() {
    for (run, count) in [
        ("あ<br/>", COUNT),
        ("あ<br>", COUNT),
        ("<x/><br/>", COUNT),
        ("あ(い。)<br/>", COUNT),
        ("<br/> ", 1),
        ("Fig.<br/>", 1),
        ("1.<br/>", 1),
        ("、<x/><br/>", 1),
        ("「あ」<br/>", 1),
        ("・[%]<br/>", COUNT),
        ("と'1'<br/>", 1),
        ("2.5 max.<br/>", 1),
    ] {
        assert_segments(run, run.repeat(COUNT), count);
    }

    let around = |first: &str, run: &str, last: &str| first.to_owned() + &run.repeat(COUNT) + last;
    assert_segments("one gap", around("あ", " <br/>", "い"), 2);
    assert_segments("spaces first", around("あ", " ", "<br/>い"), 2);
    assert_segments("after a mark", around("Fig.", " <br/>", "3"), 1);
    assert_segments("quoted", around("「", "あ<br/>", "」"), 1);
}

#[test]
fn deep_blocks_and_notes_take_linear_time_and_no_stack() {
    let nested = |open: &str, close: &str| open.repeat(COUNT) + "あ" + &close.repeat(COUNT);
    assert_segments("blocks", nested("<div>あ", "</div>い"), 2 * COUNT);
    assert_segments("formatted blocks", nested("<b><div>", "</div></b>"), 1);
    assert_segments("protected", nested("<code><p><fn>", "</fn></p></code>"), 1);

    let paragraph = nested("<indexterm>あ", "</indexterm>");
    let segments = splitter().split(&paragraph).unwrap().segments;
    assert_eq!(segments[0].text().unwrap(), "<indexterm></indexterm>");
    assert_eq!(segments[0].notes[0].content.segments.len(), COUNT);
}

/// Each segment has a copy of every open tag, so this paragraph would need 280 GB.
#[test]
fn a_memory_limit_stops_a_paragraph_whose_segments_are_too_large() {
    let paragraph = "<b>".repeat(COUNT) + &"あ。".repeat(COUNT) + &"</b>".repeat(COUNT);
    let splitter = splitter();
    let outcome = stet::Limits::new()
        .memory(256 << 20)
        .run(|| splitter.split(&paragraph));
    assert_eq!(
        outcome.err().map(|error| error.kind),
        Some(stet::ErrorKind::TooLarge)
    );
    assert_eq!(splitter.split("あ。い。").unwrap().segments.len(), 2);
}
