import widgets/toasts
import widgets/tooltips
import ./desk
import ./views/company_forms { CompanyForm, SubsidiaryForm }
import ./editor { Subject }
import ./hand
import ./views/piece_forms { AssetForm, DebtForm, LoanForm }
import ./views/borrowers { Borrowers }
import ./views/held { HeldPiece }
import ./views/recovery { Recovery }
import ./views/tree { Tree }

view Page() {
  <div class="page" on.keydown.escape={hand.let_go()}>
    <header class="masthead">
      <hgroup>
        <h1>"Who Gets Paid First"</h1>
        <p>
          "Money rises through a group, and every company pays its own creditors before its owner sees a cent."
        </p>
      </hgroup>
    </header>
    <main class="desk">
      <Tree/>
      <aside><Recovery/><Borrowers/></aside>
    </main>
    if editor.subject is some(subject) { <Editor subject={subject}/> }
    if hand.held is some(piece) { <HeldPiece piece={piece}/> }
    <toasts.ToastList/>
    <tooltips.Tooltips/>
  </div>
}

view Editor(subject: Subject) {
  match subject {
    :company(id) => <CompanyForm key={id} company={desk.group.company(id)}/>
    :subsidiary(owner) => <SubsidiaryForm parent={owner}/>
    :piece(:loan) => <LoanForm/>
    :piece(:asset(place)) => <AssetForm
      place={place}
      saved={desk.group.company(place.company).assets.get(place.at)}
    />
    :piece(:debt(place)) => <DebtForm
      place={place}
      saved={desk.group.company(place.company).debts.get(place.at)}
    />
  }
}
