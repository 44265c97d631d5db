//! Calls the library as a translation tool would.
use std::{collections::HashMap, error::Error, thread};
use stet_splitter::{english_rules, japanese_rules, join, stet};
use stet_splitter::{Cause, Exception, Hold, ProtectedItem, RuleError, Splitter};

type Outcome = Result<(), Box<dyn Error>>;

fn texts(splitter: &Splitter, paragraph: &str) -> Vec<String> {
    let segments = splitter.split(paragraph).unwrap().segments;
    segments
        .iter()
        .map(|segment| segment.text().unwrap())
        .collect()
}

#[test]
fn past_translations_are_found_in_a_new_paragraph() -> Outcome {
    let memory = HashMap::from([
        ("<b>電源を切ります。</b>", "<b>Turn off the power.</b>"),
        (
            "<b>「停止。」と出ます。</b>",
            "<b>\"Stopped.\" appears.</b>",
        ),
    ]);
    let splitter = Splitter::new(&japanese_rules()?)?;
    let segments = texts(
        &splitter,
        "\u{3000}<b>電源を切ります。「停止。」と出ます。</b>",
    );
    let translated: Vec<_> = segments.iter().map(|text| memory[text.as_str()]).collect();
    assert_eq!(
        translated,
        ["<b>Turn off the power.</b>", "<b>\"Stopped.\" appears.</b>"]
    );
    Ok(())
}

#[test]
fn removing_the_added_tags_restores_the_paragraph() -> Outcome {
    let paragraph = " <g id=\"1\">Stop.\r\n<b>Wait&#46; Go.</b></g><br/>止まれ\0. ";
    let segments = Splitter::new(&english_rules()?)?.split(paragraph)?.segments;
    assert_eq!(segments.len(), 4);
    assert_eq!(join(&segments)?, paragraph);

    let mut restored = String::new();
    for segment in &segments {
        let text = segment.text()?;
        restored += &segment.space_before;
        assert_eq!(segment.start, restored.len());
        restored += &text[segment.reopened.len()..text.len() - segment.closed.len()];
        restored += &segment.space_after;
    }
    assert_eq!(restored, paragraph);
    Ok(())
}

#[test]
fn the_tool_adds_its_own_rules() -> Outcome {
    let paragraph = "Fit Assy. B2. Clear AL. 7 now. Wait 2 ms. RMS is shown.";
    let mut rules = english_rules()?;
    assert_eq!(texts(&Splitter::new(&rules)?, paragraph).len(), 6);

    rules.abbreviations.push("Assy.".into());
    rules.protected_items.push(ProtectedItem {
        name: "alarm".into(),
        pattern: r"\bAL\. \d+".into(),
    });
    rules.exceptions.push(Exception {
        name: "unit".into(),
        before: r"\bms\.".into(),
        after: "RMS".into(),
    });
    let split = Splitter::new(&rules)?.split(paragraph)?;
    assert_eq!(split.segments.len(), 3);

    let reasons: Vec<_> = split.held.into_iter().map(|mark| mark.reason).collect();
    let expected = [
        Hold::Abbreviation("Assy.".into()),
        Hold::ProtectedItem("alarm".into()),
        Hold::Exception("unit".into()),
    ];
    assert_eq!(reasons, expected);
    Ok(())
}

#[test]
fn the_tool_adds_a_same_line_exception() -> Outcome {
    let mut rules = english_rules()?;
    rules.same_line_exceptions.push(Exception {
        name: "unit".into(),
        before: r"\bms\.".into(),
        after: "RMS".into(),
    });
    let splitter = Splitter::new(&rules)?;

    for space in [" ", "\n    "] {
        let split = splitter.split(&format!("Wait 2 ms.{space}RMS is shown."))?;
        assert_eq!((split.segments.len(), split.held.len()), (1, 1));
        assert_eq!(split.held[0].offset, 9);
        assert_eq!(split.held[0].reason, Hold::Exception("unit".into()));
    }

    let split = splitter.split("Wait 2 ms.<br/>RMS is shown.")?;
    assert_eq!((split.segments.len(), split.held.len()), (2, 0));
    assert_eq!(split.breaks[0].offset, 9);
    Ok(())
}

#[test]
fn the_tool_adds_its_own_blocks_and_notes() -> Outcome {
    let mut rules = english_rules()?;
    rules.block_elements.push("Caption".into());
    rules.note_elements.push("remark".into());

    let paragraph = "<caption>Arm<remark>Old. Check it.</remark></caption>Cable";
    let split = Splitter::new(&rules)?.split(paragraph)?;
    assert_eq!(split.segments[0].text()?, "Arm<remark></remark>");
    assert_eq!(split.breaks[0].cause, Cause::Block("caption".into()));
    assert_eq!(join(&split.segments)?, paragraph);

    let note = &split.segments[0].notes[0];
    assert_eq!(note.content.segments[1].text()?, "Check it.");
    assert_eq!(
        join(&note.content.segments)?,
        paragraph[note.start..note.end]
    );

    rules.block_elements.push("FN".into());
    let Err(stet::Error::Failed(error)) = Splitter::new(&rules) else {
        panic!("it was accepted")
    };
    assert_eq!(error, RuleError::ElementConflict("fn".into()));
    Ok(())
}

#[test]
fn the_tool_adds_its_own_line_breaks_or_turns_them_off() -> Outcome {
    let mut rules = english_rules()?;
    rules.line_break_elements.push("lb".into());

    let paragraph = "Caution<lb/>See Fig. 3 (left<lb/>side)";
    let split = Splitter::new(&rules)?.split(paragraph)?;
    assert_eq!(split.segments[0].text()?, "Caution");
    assert_eq!(split.breaks[0].cause, Cause::LineBreak("lb".into()));

    let held: Vec<_> = split.held.iter().map(|at| (at.offset, at.mark)).collect();
    assert_eq!(held, [(19, '.'), (28, '\n')]);

    rules.splits_at_line_breaks = false;
    assert_eq!(texts(&Splitter::new(&rules)?, paragraph), [paragraph]);
    Ok(())
}

#[test]
fn a_bad_rule_arrives_as_its_own_type() -> Outcome {
    let mut rules = english_rules()?;
    rules.protected_items.push(ProtectedItem {
        name: "alarm".into(),
        pattern: "AL(".into(),
    });
    let Err(stet::Error::Failed(error)) = Splitter::new(&rules) else {
        panic!("it was accepted")
    };
    assert!(matches!(error, RuleError::BadPattern { .. }));
    assert_eq!(
        error.to_string(),
        "the rule \"alarm\" has a bad pattern, AL(: a ( isn't closed"
    );
    Ok(())
}

#[test]
fn threads_share_one_splitter() -> Outcome {
    let splitter = &Splitter::new(&japanese_rules()?)?;
    thread::scope(|scope| {
        for axis in 0..8 {
            scope.spawn(move || {
                let sentences = [
                    format!("軸{axis}を止めます。"),
                    format!("Ｅ－{axis}．１が出ます。"),
                ];
                for _ in 0..500 {
                    assert_eq!(texts(splitter, &sentences.concat()), sentences);
                }
            });
        }
    });
    Ok(())
}
