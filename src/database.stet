// The tables.
import server/db
import server/db_rules
import server/idempotency_sql

pub type Migrations {}

// At startup the server runs any of these that it hasn't run before. To change a table, add a step
// at the end, and never edit one that has run.
pub Migrations is db.Schema {
  steps = [
    // Another app has another id, so neither starts on the other's database. Only change it if you
    // copy this project to begin a new app.
    db.app_id("9283b79d9e3c431c"),
    idempotency_sql.create_table,
    db.step(
      "create_account",
      """
        create table account (
          id bigserial primary key,
          name text not null,
          role text not null,
          token_hash bytea unique);
        insert into account (name, role) values ('admin', 'maintainer')
        """,
    ),
    db.step(
      "create_font",
      """
        create table font (
          id bigserial primary key,
          name text not null unique,
          revision bigint not null default 0)
        """,
    ),
    db.step(
      "create_font_character",
      """
        create table font_character (
          font_id bigint not null references font,
          name text collate "C" not null,
          design jsonb not null,
          primary key (font_id, name))
        """,
    ),
    db.step(
      "create_proposal",
      """
        create table proposal (
          id bigserial primary key,
          font_id bigint not null references font,
          author_id bigint not null references account,
          title text not null,
          edits jsonb not null,
          status text not null default 'open' check (status in ('open', 'accepted', 'rejected')),
          created_at timestamptz not null default now());
        create index proposal_by_font on proposal (font_id, id);
        create index proposal_by_author on proposal (author_id, status)
        """,
    ),
    db.step(
      "add_is_frozen",
      "alter table font_character add column is_frozen boolean not null default false",
    ),
    db_rules.on_update(
      "frozen_stays_frozen",
      "font_character",
      "new.is_frozen or not old.is_frozen",
    ),
    db_rules.on_delete("frozen_is_kept", "font_character", "not old.is_frozen"),
    db.step(
      "create_sample",
      """
        create table sample (
          id bigserial primary key,
          font_id bigint not null references font,
          text text not null);
        create index sample_by_font on sample (font_id, id)
        """,
    ),
    db_rules.on_update(
      "frozen_stays_put",
      "font_character",
      "not old.is_frozen or (new.font_id = old.font_id and new.name = old.name)",
    ),
    db_rules.on_update("decision_is_final", "proposal", "old.status = 'open'"),
    db_rules.on_update(
      "edits_are_final",
      "proposal",
      "new.font_id = old.font_id and new.edits = old.edits",
    ),
    db.step(
      "create_document",
      """
        create table document (
          id bigserial primary key,
          font_id bigint not null references font,
          title text not null,
          measure bigint not null,
          paragraphs text[] not null,
          is_sealed boolean not null default false);
        create index document_by_font on document (font_id, id)
        """,
    ),
    db_rules.on_update(
      "sealed_is_final",
      "document",
      """
        not old.is_sealed or (new.is_sealed and new.font_id = old.font_id
          and new.measure = old.measure and new.paragraphs = old.paragraphs)
        """,
    ),

    // An older build would accept a change that reflows a sealed document, so it mustn't start.
    db_rules.on_delete("sealed_is_kept", "document", "not old.is_sealed").block_rollback(),

    // An older build would accept an amendment that nobody had reviewed, so it mustn't start.
    db.step("add_version", "alter table proposal add column version bigint not null default 0")
      .block_rollback(),

    // Accepting names the version that was reviewed, so that mustn't ever stand for other edits.
    db_rules.on_update(
      "edits_are_versioned",
      "proposal",
      """
        new.font_id = old.font_id
          and (new.version > old.version or (new.version = old.version and new.edits = old.edits))
        """,
    ),
    db_rules.drop("edits_are_final"),

    // It's null for a token from before this step. An older build would leave tokens working after
    // a lockout, and keep the wrong issuer for those that it replaced, so it mustn't start.
    db.step("add_token_issuer", "alter table account add column token_issuer_id bigint")
      .block_rollback(),
  ]
}
