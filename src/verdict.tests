import ./chains { Chain }
import ./links { Attribution }

const vendor_table = """
  bin  templates
  2    1,2
  3    2
  """

fn link_with(attribution: Attribution) -> Link {
  Link { place: [], chain: Chain { hops: [], end: :looped }, attribution, request: none }
}

// Each word, such as bin=1,2, is a component and the releases that its links end in.
fn verdict_of(mixture: Str, others: [Attribution] = [], table_text: Str = vendor_table) -> Verdict {
  grouped = mixture.words().map(word => {
    (name, some(live)) = word.cut('=') else panic("a word has no =")
    Component { name: [name], live: live.split(',').map(release => copy release) }
  })

  attributions = grouped.flat_map(it => it.live.map(name => Attribution.release(name))) + others
  judge(attributions.map(it => link_with(it)), grouped, compatibility.parse(table_text), [], none)
}

expect verdict_of("bin=1,1 templates=1", [:outside]).state == :live("1")
expect verdict_of("").state == :unused
expect verdict_of("", [:outside]).state == :unused
expect verdict_of("bin=2 templates=1").state == :compatible(2)
expect verdict_of("bin=3 templates=2").state == :compatible(3)
expect verdict_of("bin=2 templates=1", table_text: "").state == :incompatible(:no_table)
expect verdict_of("bin=2 templates=1 lib=2").state == :incompatible(:uncovered(["lib"]))

// Compatibility goes neither backward nor from row to row.
expect verdict_of("bin=1 templates=2").state == :incompatible(:no_row)
expect verdict_of("bin=3 templates=1").state == :incompatible(:no_row)

// Either release's templates will do, but not some of each.
expect verdict_of("bin=2 templates=1,2").state == :incompatible(:split(["templates"]))

// A broken link doesn't stop the others from being judged.
expect verdict_of("bin=1 templates=1", [:broken]) == Verdict { state: :live("1"), broken_count: 1 }
expect verdict_of("bin=1 templates=2", [:broken]).state == :incompatible(:no_row)

// Only a mixture that a row allows gets 1, whatever the objection to the others.
expect verdict_of("bin=1 templates=1").exit_code() == 0
expect verdict_of("bin=2 templates=1").exit_code() == 1
expect verdict_of("bin=2 templates=1", [:broken]).exit_code() == 3
expect verdict_of("bin=2 templates=1", table_text: "").exit_code() == 3
expect verdict_of("bin=2 templates=1 lib=2").exit_code() == 3
expect verdict_of("bin=2 templates=1,2").exit_code() == 3
expect verdict_of("bin=1 templates=2").exit_code() == 3
expect verdict_of("", [:outside]).exit_code() == 3
