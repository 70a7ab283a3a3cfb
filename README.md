# Partner Invoice Intake Desk

An HTTP service that checks partners' monthly invoices against their call records. SPEC.md describes it.
